// Drops a click or a tap that wasn't meant for the control that would get it.
import browser

pub const longest_double_press = 750ms
const widest_double_press = 40.0

// When a mouse or a finger went down or came up, and where in the window.
data Touch { time: MonotonicTime, x: F64, y: F64 }

// `control` is what it went down on. A press that repeats another does nothing at all.
data Press { control: Element?, is_repeat: Bool }

// These are by their pointers' ids.
var held = Map<Int, Press>()

// The press that the next click will belong to. Not every browser's click says which that is.
var lifted: (Press, Touch)? = none

var last_click: (Event, Touch)? = none
var not_to_repeat = List<Touch>()

// These listeners hear each event before any control does.
pub fn listen() {
  window.on_pointerdown(event => on_down(event), capture: true)
  window.on_pointerup(event => on_up(event), capture: true)
  window.on_pointercancel(event => _ = @held.swap_remove(event.pointer_id), capture: true)
  window.on_click(event => on_click(event), capture: true)
}

// If a click or a tap is being handled, another that goes down soon and near it will do nothing.
pub fn ignore_repeats() {
  (click, touch) = @last_click else return
  if click.event_phase != click.none { @not_to_repeat.push(touch) }
}

fn on_down(event: browser.PointerEvent) {
  touch = touch_of(event)
  @not_to_repeat.retain(it => touch.time - it.time < longest_double_press)
  is_repeat =
    @not_to_repeat.any(it => (touch.x - it.x).hypot(touch.y - it.y) <= widest_double_press)
  @held[event.pointer_id] = Press { control: control_under(event), is_repeat }
  if is_repeat { drop(event) }
}

// The place is taken here, since a browser may move a tap's click onto a control that's near it.
fn on_up(event: browser.PointerEvent) {
  @lifted = @held.swap_remove(event.pointer_id).map(press => (press, touch_of(event)))
}

// A tap's click goes to whatever is under the finger as it lifts, and the page may have moved.
fn on_click(event: MouseEvent) {
  if is_from_key(event) { return }
  (press, touch) = @lifted.take() else return
  @last_click = (event, touch)
  if press.is_repeat or control_under(event) != press.control { drop(event) }
}

fn is_from_key(click: MouseEvent) -> Bool { click.detail == 0 }

fn touch_of(event: MouseEvent) -> Touch {
  Touch { time: Clock.monotonic(), x: event.client_x, y: event.client_y }
}

// A dialog is a control too, since a click outside it closes it.
fn control_under(event: Event) -> Element? { event.target_element?.closest("button, dialog") }

fn drop(event: Event) {
  event.prevent_default()
  event.stop_propagation()
}
