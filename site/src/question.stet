// The list of bookings that the receptionist is being asked about, before a rebooking.
import ./rules/amendment { Move }

// `round` counts the lists that one change has had, since each may be out of date by its yes.
pub data Question { moves: List<Move>, round: Int }

pub var open: Question? = none
var answer: Bool? = none

pub fn ask(moves: [Move], round: Int) -> Bool {
  (@open, @answer) = (Question { moves, round }, none)
  on_exit(() => @open = none)
  await until @answer is not none
  @answer == true
}

pub fn reply(is_yes: Bool) { @answer = is_yes }
