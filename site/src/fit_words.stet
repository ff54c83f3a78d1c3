// What the panel, the forms and the line above the board say about whether the rest would fit.
import ./rules/fit { Fit }
import ./rules/guest { Stay }
import ./rules/house { Treatment }
import ./rules/shortfall { Prospect, Shortfall }
import ./words { name_of, stay_text, treatments_text }

// In the package panel and the exchange form, for a guest who has unplaced treatments.
pub fn outlook_text(fit: Fit) -> Text {
  if fit.shortfall is some(it) { return "{shortfall_text(it)}." }
  with_rivals("The rest still fits in the stay.", fit)
}

// In the guest form.
pub fn package_text(fit: Fit, stay: Stay) -> Text {
  if fit.shortfall is some(it) { return "{shortfall_text(it)} in {stay_text(stay)}." }
  with_rivals("The package fits in {stay_text(stay)}.", fit)
}

fn shortfall_text(shortfall: Shortfall) -> Text {
  cause = match shortfall.cause {
    :soaks => "Too few soaks"
    :free_slots => "Too few free slots"
    :days => "Too few days"
  }

  "{cause}: {treatments_text(shortfall.left_over)} won't fit"
}

// "Fits" counts only bookings, so a sentence that says so is followed by who else is waiting.
fn with_rivals(sentence: Str, fit: Fit) -> Text {
  if fit.rivals == 0 { return sentence }
  others = fit.rivals.with_noun("other guest has", "other guests have")
  "{sentence} {others} treatments still to place in these days."
}

// In the line above the board, of the slot that's pointed at.
pub fn offer_text(after: Shortfall?) -> Text {
  Shortfall { cause, left_over } = after else return "The rest of the package still fits."
  blame = if cause == :soaks { "Too few soaks" } else { "Leaves too few days" }
  "{blame}: {treatments_text(left_over)} won't fit."
}

// In that line, of a day that has open slots.
pub fn prospect_text(prospect: Prospect, treatment: Treatment) -> Text {
  choose = "Choose a slot for the {name_of(treatment)}."
  match prospect {
    :all_fit => "{choose} All of them leave room for the rest."
    :some_fit => "{choose} Those with a minus leave too few days for the rest."
    :none_fit(:soaks) => "Too few soaks: no slot lets the whole package fit."
    :none_fit(_) => "Every slot on this day leaves too few days for the rest of the package."
  }
}
