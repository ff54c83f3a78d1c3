// Keeps the second half of a double click or tap from acting on what the first has moved there.
// Stet does that by itself, except in the two cases that `is_stray` names.
import browser

// `box` is where the control was, and is measured only for a finger.
data Press { control: Element, time: MonotonicTime, box: DOMRect? }

var last: Press? = none

pub fn drop_stray_presses(page: HTMLElement) { page.on_click(event => judge(event), capture: true) }

fn judge(event: browser.PointerEvent) {
  // `detail` counts the presses in a row. One by key has no count, and is always meant.
  if event.detail == 0 { return }
  target = event.target?.as<Element>() else return
  control = target.closest("button, label") else target
  if @last is some(first) and is_stray(event, control, first) {
    event.prevent_default()
    return event.stop_propagation()
  }

  box = if event.pointer_type == "touch" { some(control.get_bounding_client_rect()) } else { none }
  @last = Press { control, time: Clock.monotonic(), box }
}

fn is_stray(event: browser.PointerEvent, control: Element, first: Press) -> Bool {
  // Where rows are kept by position, the button that removes one goes on to stand for the next.
  if control == first.control {
    return control.has_attribute("data-removes-row")
      and (event.detail > 1 or Clock.monotonic() - first.time < 500ms)
  }

  // Stet drops a second tap for half a second, and a large board can take longer than that to draw.
  event.detail > 1
    and first.box is some(box)
    and box.left <= event.client_x <= box.right
    and box.top <= event.client_y <= box.bottom
}
