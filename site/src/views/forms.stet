// What the forms share: saving, and the notes above their buttons.
import ../mistake { Mistake }
import ../reasons { reason }
import ../rules/fit { Fit }
import ../rules/objection { Objection }

// Saves a form, and keeps the words for the mistake or the refusal that stopped it.
pub helper form_saver() {
  pub var problem: Text? = none

  // Returns whether it was saved. `save` returns false after a no, which leaves nothing to say.
  pub fn attempt(save: fn() -> Bool fails Mistake | Objection) -> Bool {
    (await save()) catch failure {
      @problem = match failure {
        Mistake(mistake) => mistake.message
        Objection(objection) => reason(objection)
      }

      false
    }
  }

  pub fn forget_problem() { @problem = none }
}

pub view FitNote(fit: Fit, text: Str) {
  fits = fit.shortfall is none

  <p class="alert fit-note" class.success={fits} class.warning={not fits} role="status">{text}</p>
}
