// The second half of a double press lands on whatever the first half brought up. Two guards stop
// it, and neither could do the other's job.
//
// A new charge is guarded against being taken down, by any key or any press anywhere. That's needed
// because Space, the red button and the picture all call the jury. Other controls work at once.
//
// The spot where a click or a tap opened or closed the calendar is guarded against the next, on
// whatever control is there now. Keys and presses elsewhere work at once, so a speech can go on.
//
// Choosing a night by a click or a tap starts both, if it puts up a charge as the calendar closes.

const longest_gap = 750ms
const widest_gap = 40.0

// When a mouse or a finger went down or came up, and where in the window.
pub data Contact { time: MonotonicTime, x: F64, y: F64 }

var charge_guarded_at: MonotonicTime? = none
var guarded_spots = List<Contact>()

pub fn guard_charge() { @charge_guarded_at = Clock.monotonic() }

pub fn unguard_charge() { @charge_guarded_at = none }

pub fn is_charge_guarded() -> Bool {
  @charge_guarded_at is some(time) and is_soon_after(time, Clock.monotonic())
}

// Each spot has its own wait, which a later one doesn't lengthen.
pub fn guard_spot(contact: Contact) {
  @guarded_spots.retain(earlier => is_soon_after(earlier.time, contact.time))
  @guarded_spots.push(contact)
}

pub fn is_spot_guarded(contact: Contact) -> Bool {
  @guarded_spots.any(first => is_soon_after(first.time, contact.time) and is_near(first, contact))
}

fn is_soon_after(first: MonotonicTime, second: MonotonicTime) -> Bool {
  second - first < longest_gap
}

fn is_near(first: Contact, second: Contact) -> Bool {
  (second.x - first.x).hypot(second.y - first.y) <= widest_gap
}
