// Drops a click or a tap that wasn't meant for the control that would get it.
import browser

// The control that a mouse or a finger went down on, if there was one.
data Press { control: Element? }

// These are by their pointers' ids.
var held = Map<Int, Press>()

// The press that the next click will belong to. Not every browser's click says which that is.
var lifted: Press? = none

// These listeners hear each event before any control does.
pub fn listen() {
  window.on_pointerdown(event => on_down(event), capture: true)
  window.on_pointerup(event => on_up(event), capture: true)
  window.on_pointercancel(event => _ = @held.swap_remove(event.pointer_id), capture: true)
  window.on_click(event => on_click(event), capture: true)
}

fn on_down(event: browser.PointerEvent) {
  @held[event.pointer_id] = Press { control: control_under(event) }
}

fn on_up(event: browser.PointerEvent) { @lifted = @held.swap_remove(event.pointer_id) }

// A tap's click goes to whatever is under the finger as it lifts, and the page may have moved.
fn on_click(event: MouseEvent) {
  if is_from_key(event) { return }
  press = @lifted.take() else return
  if control_under(event) != press.control { drop(event) }
}

fn is_from_key(click: MouseEvent) -> Bool { click.detail == 0 }

// A dialog is a control too, since a click outside it closes it.
fn control_under(event: Event) -> Element? { event.target_element?.closest("button, dialog") }

fn drop(event: Event) {
  event.prevent_default()
  event.stop_propagation()
}
