import test_tabs { BrowserTab, css, wait }
import ../pages { guest_day, open_with, sum }
import ../rules/fixtures { at }

with test_tabs

// Opens a board with Anna's mud pack at 10:00, and starts to drag something.
fn start_dragging(selector: Str, after: Duration = 0s) -> BrowserTab {
  tab = open_with([at(10_00, :mud, :heviz)])
  tab.resize(1400, 1000)
  wait(after)
  tab.point_at(css(selector), 20.0, 26.0)
  tab.pointer_down()
  tab.point_at(css(selector), 40.0, 26.0)
  expect tab.is_visible("Put it down")
  tab
}

// Moves to the middle of the quarter that begins at this hour.
fn drag_to(tab: BrowserTab, place: Place, hour: F64) {
  track = css("[data-place={place.name}] .track")
  tab.point_at(track, 30.0, tab.bounding_box(track).height * (hour + 0.125 - 8.0) / 9.0)
}

test "a ticket is dragged to a slot" {
  tab = start_dragging(".ticket[data-treatment=thermal]")
  drag_to(tab, :margit, 14.0)
  tab.pointer_up()
  expect guest_day(tab) == ["Mud pack 10:00", "Thermal bath 14:00"] and tab.is_visible("Margit tub")
}

test "a booking lands where its top edge is, and its menu stays shut" {
  tab = start_dragging("[data-place=heviz] .chosen")
  (hour, expected) = each((13.25, "Mud pack 13:00"), (10.25, "Mud pack 10:00"))
  drag_to(tab, :heviz, hour)
  tab.pointer_up()
  expect guest_day(tab) == [expected] and tab.count(css(".block-menu, .slot")) == 0
}

test "a booking that starts during a drag lands only if the guest missed it" {
  set_time_limit(120s)

  tab = start_dragging("[data-place=heviz] .chosen", after: 3599s)
  wait(2s)
  drag_to(tab, :heviz, 13.25)
  tab.pointer_up()
  expect tab.is_visible("Did Anna Tóth miss the mud pack at 10:00 on Mar 1?")
  (answer, expected) = each(("No", "Mud pack 10:00"), ("Yes", "Mud pack 13:00"))
  tab.click(answer)
  expect guest_day(tab) == [expected] and tab.count(css(".block-menu, .slot, .carried")) == 0
}

test "a drop on a closed slot says why, and changes nothing" {
  tab = start_dragging(".ticket[data-treatment=thermal]")
  (place, why) = each(
    (Place.sisi, "The mud pack holds the guest 10:00–11:30."),
    (Place.moll, "That treatment isn't given there."),
  )
  drag_to(tab, place, 11.0)
  tab.pointer_up()
  expect tab.is_visible(why) and sum(tab) == "0 1 9 10"
}

test "Escape ends a drag" {
  tab = start_dragging("[data-place=heviz] .chosen")
  drag_to(tab, :heviz, 13.0)
  tab.press("escape")
  tab.pointer_up()
  expect guest_day(tab) == ["Mud pack 10:00"] and tab.count(css(".slot, .carried")) == 0
}

test "resting on a day of the stay turns the board to it" {
  tab = start_dragging("[data-place=heviz] .chosen")
  tab.point_at(css(".stay-day:nth-child(3)"), 20.0, 20.0)
  wait(500ms)
  drag_to(tab, :heviz, 8.25)
  tab.pointer_up()
  expect tab.is_visible("Mud pack: Wed 08:00, Hévíz.") and sum(tab) == "0 1 9 10"
}

test "a missed booking is asked about when it's dragged to another day" {
  set_time_limit(120s)

  tab = start_dragging("[data-place=heviz] .chosen", after: 2h)
  tab.point_at(css(".stay-day:nth-child(2)"), 20.0, 20.0)
  wait(500ms)
  drag_to(tab, :heviz, 8.25)
  tab.pointer_up()
  tab.click("Yes")
  expect tab.is_visible("Mud pack: Tue 08:00, Hévíz. Now 1 treatment won't fit.")
}

test "a finger lifts a booking by resting on it, and a touch that's canceled moves nothing" {
  tab = open_with([at(10_00, :mud, :heviz)])
  tab.resize(1400, 1000)
  tab.finger_down(css("[data-place=heviz] .chosen"), 20.0, 8.0)
  wait(1s)
  tab.finger_move("Hévíz at 13:00", 20.0, 8.0)
  is_canceled = each(false, true)
  if is_canceled { tab.cancel_touch() } else { tab.finger_up() }
  expect guest_day(tab) == [if is_canceled { "Mud pack 10:00" } else { "Mud pack 13:00" }]
  expect tab.count(css(".slot, .carried")) == 0
}
