// Follows each press of a mouse or a finger from going down to its click, and swallows one that
// wasn't meant for the control that would get it. That's a press on a spot that's guarded against a
// double press, or a click on a control that has come under the press since it went down.
import browser
import ./double_press { Contact }

// `control` is what it went down on.
data Press { control: Element?, is_swallowed: Bool }

// What has become of the last press to come up. Not every browser's click says which press it
// belongs to, so it's taken to be this one's.
type Lifted = nothing | awaiting_click(Press, Contact) | clicked(Event, Contact)

// These are by their pointers' ids, since several can be down at once.
var still_down = Map<Int, Press>()

var lifted = Lifted.nothing

// These listeners hear each event before any control does.
pub fn listen() {
  window.on_pointerdown(event => on_down(event), capture: true)
  window.on_pointerup(event => on_up(event), capture: true)
  window.on_pointercancel(event => _ = @still_down.swap_remove(event.pointer_id), capture: true)
  window.on_click(event => on_click(event), capture: true)
}

fn on_down(event: browser.PointerEvent) {
  is_swallowed = double_press.is_spot_guarded(contact_of(event))
  @still_down[event.pointer_id] = Press { control: control_under(event), is_swallowed }
  if is_swallowed { swallow(event) }
}

// The spot is taken here, since a browser may move a tap's click onto a control that's near it.
fn on_up(event: browser.PointerEvent) {
  @lifted = match @still_down.swap_remove(event.pointer_id) {
    some(press) => :awaiting_click(press, contact_of(event))
    none => :nothing
  }
}

// A tap's click goes to whatever is under the finger as it lifts, and the page may have moved.
fn on_click(event: MouseEvent) {
  if is_from_key(event) { return }
  :awaiting_click(press, contact) = @lifted else return
  if press.is_swallowed or control_under(event) != press.control { swallow(event) }
  @lifted = :clicked(event, contact)
}

// Tells a handler where the click or the tap that it's handling came up. It's none for a key.
pub fn current_click() -> Contact? {
  if @lifted is :clicked(click, contact) and is_being_handled(click) { contact } else { none }
}

// The browser sets an event's phase back to NONE once its last handler has run.
fn is_being_handled(event: Event) -> Bool { event.event_phase != event.none }

fn is_from_key(click: MouseEvent) -> Bool { click.detail == 0 }

fn contact_of(event: MouseEvent) -> Contact {
  Contact { time: Clock.monotonic(), x: event.client_x, y: event.client_y }
}

// A dialog is a control too, since a click outside it closes it.
fn control_under(event: Event) -> Element? { event.target_element?.closest("button, dialog") }

fn swallow(event: Event) {
  event.prevent_default()
  event.stop_propagation()
}
