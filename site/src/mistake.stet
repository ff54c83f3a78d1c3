// What's wrong with what was typed in a form.
import ./rules/booking { Quarter, Span }

pub data Mistake { message: Text }

// The hours of a closure or an outing.
pub fn hours_of(from: Quarter, to: Quarter) -> Span {
  if to <= from {
    fail Mistake { message: "The hours have to end after they start." }
  }

  Span { from, to }
}
