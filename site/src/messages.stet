// The messages that confirm a change, or say why it was refused.
import widgets/toasts
import ./reasons { reason }
import ./rules/objection { Objection }
import ./store

// Confirms the change that has just been made, which stands even if it couldn't be saved.
pub fn announce(message: Str, kind: toasts.Kind = :info, duration: Duration = 5s) {
  if store.status.has_unsaved_changes() {
    toasts.show("{message} This change isn't saved.", kind: :warning, duration: duration)
  } else {
    toasts.show(message, kind: kind, duration: duration)
  }
}

pub fn refuse(objection: Objection) { toasts.show(reason(objection), kind: :error) }
