// The board that shows the whole month, and from which any night can be chosen.
import icons { Icon }
import widgets/dialog
import widgets/list_keys
import ./court
import ./double_press
import ./lettering { Lettering }
import ./presses
import ./record { votes_in_a_night }
import ./saves
import ./trials { Night, last_night }

// The court stands still while this is true.
pub var is_open = false

pub fn open() {
  @is_open = true
  guard_clicked_spot()
  court.release_all()
}

// The browser would hand the focus back to the night's button, and Space and Enter with it.
fn close() {
  @is_open = false
  guard_clicked_spot()
  Window.focus("court")
}

fn guard_clicked_spot() {
  if presses.current_click() is some(contact) { double_press.guard_spot(contact) }
}

fn choose(night: Night) {
  // Coming back to the same night never costs a speech. Any other choice puts up a charge.
  claim if night == old court.sitting.trial.night
      and old court.sitting.phase is not :charge | :verdict {
    court.put_up_charge never called and court.proceed never called and court.hold never called
  } else {
    court.put_up_charge called
  }

  is_mid_speech = court.phase is :summons | :pleading | :count
  if night != court.trial.night or not is_mid_speech {
    court.put_up_guarded_charge(saves.record.first_to_hear(night))
  }

  close()
}

pub view Calendar() {
  <dialog.Dialog
    class="board calendar"
    aria-label="Calendar"
    on.close={close()}
    on.keydown={ignore_held_button(event)}
  >
    <h2><Lettering text="Thirty Nights"/></h2>
    <button class="plain close" aria-label="Close" on.click={close()}>
      <Icon name={icons.x}/>
    </button>
    <div class="nights">
      for night in 1..=last_night { <NightButton night={night}/> }
    </div>
  </dialog.Dialog>
}

// A key that's still down from the speech mustn't choose the night that has the focus.
fn ignore_held_button(event: KeyEvent) {
  if event.repeat and event.key is " " | "Enter" { event.prevent_default() }
}

fn move_focus(event: KeyEvent, from: Night) {
  move = list_keys.move_for(event.key, :row) else return
  item = list_keys.item_after(move, from - 1, last_night, :wrap, _ => true) else return
  event.prevent_default()
  Window.focus("night-{item + 1}")
}

view NightButton(night: Night) {
  live won = saves.record.trials_won(night)
  live votes = saves.record.votes(night)
  live standing = saves.record.night_standing(night)

  <button
    id="night-{night}"
    class="plain night {@standing.name}"
    aria-label="Night {night}, {@won} won, {@votes} of {votes_in_a_night}, {@standing.label}"
    aria-current={night == court.trial.night}
    autofocus={night == court.trial.night}
    on.click={choose(night)}
    on.keydown={move_focus(event, night)}
  >
    <strong>{night}</strong>
    <span>"{@won} won"</span>
    <span>"{@votes} of {votes_in_a_night}"</span>
  </button>
}
