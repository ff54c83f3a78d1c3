// What the receptionist is asked in the middle of a change. Each function returns true for a yes.
import widgets/dialog
import ./rules/amendment { Move }
import ./rules/booking { Booking }
import ./store
import ./words { name_of, short_day, time_text }

pub fn ask_if_missed(booking: Booking) -> Bool {
  name = copy (store.spa.guests.get(booking.guest) else panic("a booking has no guest")).name
  when = "{time_text(booking.start)} on {short_day(booking.day)}"
  await dialog.confirm(
    "Did {name} miss the {name_of(booking.treatment)} at {when}?",
    detail: "Its time has come, so it can only be moved or returned if it was missed.",
    accept: "Yes",
    decline: "No",
    is_destructive: true,
  )
}

// The bookings that a rebooking would change. `round` counts the lists that one change has had,
// since each may be out of date by its yes.
pub data Question { moves: List<Move>, round: Int }

pub var open: Question? = none
var answer: Bool? = none

pub fn ask_to_rebook(moves: [Move], round: Int) -> Bool {
  (@open, @answer) = (Question { moves, round }, none)
  on_exit(() => @open = none)
  await until @answer is not none
  @answer == true
}

pub fn reply(is_yes: Bool) { @answer = is_yes }
