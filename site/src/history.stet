// The boards that Undo and Redo can bring back.
import extra/undo
import ./rules/spa { Spa }

var steps = undo.History<Spa>.new(max_steps: 50)

pub live can_undo = @steps.can_undo()
pub live can_redo = @steps.can_redo()

pub type Direction = undo | redo

pub fn record(take before: Spa) { @steps.record(before) }

// Returns false, and leaves the board as it is, if there's no step that way.
pub fn step(direction: Direction, edit spa: Spa) -> Bool {
  match direction {
    :undo => @steps.undo(edit spa)
    :redo => @steps.redo(edit spa)
  }
}

pub fn clear() { @steps.clear() }
