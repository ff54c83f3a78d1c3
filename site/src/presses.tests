// What a second press does, wherever the first has left the page.
import json
import test_tabs { BrowserTab, css, wait }
import ./pages { open_spa, save_text, saved_spa, saved_text, show_screen }
import ./rules/fixtures { at, closed, dawn, exchange, guest_in, outing, spa_with }
import ./rules/guest { Guest }
import ./rules/house { Place }
import ./rules/spa { Spa }

with test_tabs

// Each list has two rows that are alike, and the last exchange can't be taken back.
fn board_with_rows() -> Spa {
  var spa = spa_with(:classic, 5, [at(9_00, :thermal, :sisi), at(11_00, :massage, :ilona)])
  anna = guest_in(spa, 1)
  spa.change_guest(1, anna, Guest { ..anna, outings: List.filled(2, outing(15_00, 16_00)) })
  exchange(edit spa, :mud, :massage)
  exchange(edit spa, :mud, :massage)
  exchange(edit spa, :herbal, :weight)
  spa.book(at(13_00, :weight, :moll), dawn)
  for place in [Place.sisi, Place.sisi, Place.heviz] {
    spa.set_closure(none, closed(place, 8_00, 17_00, day: 1))
  }

  spa
}

type Input = mouse | finger

type Point = (F64, F64)

// Presses whatever is at this point of the window, once or twice at once.
fn press_at(tab: BrowserTab, point: Point, input: Input, is_double: Bool) {
  if input == :finger {
    for _ in 0..if is_double { 2 } else { 1 } {
      (layer, x, y) = top_layer(tab, point)
      tab.finger_down(layer, x, y)
      tab.finger_up()
    }

    return
  }

  (layer, x, y) = top_layer(tab, point)
  tab.point_at(layer, x, y)
  if is_double { return tab.double_click(layer) }
  tab.pointer_down()
  tab.pointer_up()
}

// A step can't name what's behind a dialog, so the point is measured from the one that's on top.
fn top_layer(tab: BrowserTab, point: Point) -> (Text, F64, F64) {
  layers: List<Text> = ["dialog:not(.guest-form)", "dialog"]
  layer = css(layers.first_where(it => tab.count(css(it)) > 0) else "html")
  box = tab.bounding_box(layer)
  (layer, point.0 - box.x, point.1 - box.y)
}

fn middles(tab: BrowserTab, selector: Str) -> List<Point> {
  tab.bounding_boxes(css(selector)).map(it => (it.x + it.width / 2.0, it.y + it.height / 2.0))
}

// These count every press. The second one puts a ticket down again, and closes a menu.
const counts_every_press =
  ".stamp, .day-bar > .icon, .stay-day, .ticket, [aria-haspopup]:not(.block)"

const remove_heviz = "Remove Hévíz's closure for Repairs"

// A screen, the presses that set it up, and the part of the page whose buttons are tried.
const scenes: List<(Text, List<Text>, Text)> = [
  ("Board", [], "main"),
  ("Board", ["Next day", "Place a mud pack, 1 left"], ":is(.day-bar, .hand-bar)"),
  ("Board", ["Change guest", "Remove guest"], "dialog:not(.guest-form)"),
  ("Board", ["Exchange a treatment"], "dialog"),
  ("Board", ["More", "Clear the board"], "dialog"),
  ("Guests", [], "tbody"),
  ("Closures", [], "tbody"),
  ("Closures", [remove_heviz, "Undo", remove_heviz], ".toasts"),
]

test "a double press on any other button does just what a single one does" {
  set_time_limit(10m)

  ((screen, presses, part), input) = (scenes[each(0..scenes.size)], each(Input.mouse, Input.finger))
  tab = open_spa(board_with_rows())
  tab.resize(1440, 1400)
  set_scene(tab, screen, presses)
  points = middles(tab, "{part} button:enabled:not({counts_every_press})")
  expect not points.is_empty()
  for point in points {
    outcomes = [false, true].map(is_double => {
      set_scene(tab, screen, presses)
      press_at(tab, point, input, is_double)
      (saved_text(tab), tab.screen())
    })

    expect outcomes[1] == outcomes[0]
  }
}

fn set_scene(tab: BrowserTab, screen: Str, presses: [Text]) {
  save_text(tab, json.encode(board_with_rows()))
  tab.reload()
  show_screen(tab, screen)
  for target in presses { tab.click(target) }
  wait(1s)
}

// The screen that has each list, and the button that removes its first row.
const lists: List<(Text, Text)> = [
  ("Board", ".exchanges li:first-child button"),
  ("Closures", "tbody tr:first-child [data-tip=Remove]"),
]

fn count_rows(spa: Spa) -> Int { spa.closures.size + guest_in(spa, 1).exchanges.size }

test "two presses a second apart remove two rows, by mouse, finger or key" {
  set_time_limit(120s)

  (screen, button) = lists[each(0..lists.size)]
  input: Input? = each(some(Input.mouse), some(Input.finger), none)
  tab = open_spa(board_with_rows())
  show_screen(tab, screen)
  if input is none { tab.focus(css(button)) }
  for left in [5, 4] {
    match input {
      some(:mouse) => tab.click(css(button))
      some(:finger) => tab.tap(css(button))
      none => tab.press("enter")
    }

    expect count_rows(saved_spa(tab)) == left
    wait(1s)
  }
}
