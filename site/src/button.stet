// The one button, which is also the space bar, Enter, and the picture itself.
import browser
import ./court
import ./sound

pub fn on_pointer_down(event: PointerEvent) {
  // Only a mouse's main button counts. Another may open a menu, and its end would never be heard.
  claim if event.button != 0 { court.hold never called and court.proceed never called }

  if event.button != 0 { return }
  if court.phase == :charge { court.proceed() } else { court.hold(:pointer(event.id)) }
}

// The cord is taken as the press goes down. Lysias would pour on until its click, and by then there
// might be nothing left to take.
fn on_step_down(event: PointerEvent) {
  claim if event.button != 0 { court.proceed never called }

  if event.button == 0 and court.step == :take_cord { court.proceed() }
}

pub fn on_key_down(event: KeyEvent) {
  // A Mac doesn't report a key that comes up while Command is down.
  if event.meta { court.release_all() }
  if not is_button_key(event) { return }
  event.prevent_default()

  // A key that's still down from the speech mustn't sweep the verdict away.
  if event.repeat { return }
  sound.wake()
  if court.can_speak { court.hold(:key(event.code)) } else { court.proceed() }
}

pub fn on_key_up(event: KeyEvent) { court.release(:key(event.code)) }

fn is_button_key(event: KeyEvent) -> Bool {
  event.key is " " | "Enter" and not (event.ctrl or event.alt or event.meta)
}

// A hold can end anywhere on the page, or never be heard to end if the person has gone elsewhere.
pub fn listen_for_release() {
  window.on_pointerup(event => court.release(:pointer(event.pointer_id)))
  window.on_pointercancel(event => court.release(:pointer(event.pointer_id)))
  window.on_blur(_ => court.release_all())
  document.on_visibilitychange(_ => court.release_all())
  window.on_contextmenu(event => if not event.default_prevented { court.release_all() })

  // If a mouse's main button comes up while another is down, that's reported as a move.
  window.on_pointermove(event => {
    if (event.buttons & 1) == 0 { court.release(:pointer(event.pointer_id)) }
  })
}

// Each step has an element of its own, so that a press can't click the one that follows it.
pub view TheButton() {
  if court.step is some(step) {
    <button key={step} id="button" on.pointerdown={on_step_down(event)} on.click={court.proceed()}>
      {step.label}
    </button>
  } else {
    <button
      id="button"
      aria-pressed={court.is_held}
      aria-disabled={not court.can_speak}
      on.pointerdown={on_pointer_down(event)}
      on.contextmenu.prevent={}
    >
      "Hold to speak"
    </button>
  }
}
