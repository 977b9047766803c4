// The trial that's being heard, and what the button does to it.
import ./calendar
import ./charges { last_charge }
import ./double_press
import ./notes { notes_for }
import ./saves
import ./sitting { Sitting, Speaker }
import ./sound
import ./trials { Trial }

// One of the things that can hold the button. The spout is open until the last of them lets go.
pub type Grip = key(Text) | pointer(Int)

// What the button does whenever it isn't for speaking.
pub table Step | label: Str {
  summon       | "Call the jury"
  take_cord    | "Plead it yourself"
  start_afresh | "Plead it yourself"
  retry        | "Plead again"
  next_trial   | "Next charge"
  next_night   | "Another night"
}

pub var sitting = Sitting(saves.record.opening())
var grips = Set<Grip>()

pub live trial = @sitting.trial
pub live phase = @sitting.phase
pub live is_watching = @sitting.speaker == :speechwriter
pub live can_speak = not @is_watching and @phase is :summons | :pleading
pub live is_held = @can_speak and @grips.size > 0
pub live is_acquitted = @sitting.hearing.has_majority()

pub live step: Step? = match @phase {
  _ if @sitting.has_cord_to_take() => :take_cord
  _ if @is_watching => :start_afresh
  :charge => :summon
  :verdict if not @is_acquitted => :retry
  :verdict if @trial.charge == last_charge => :next_night
  :verdict => :next_trial
  else => none
}

pub fn proceed() {
  if calendar.is_open { return }
  next = @step else return
  match next {
    :summon => if not double_press.is_charge_guarded() { @sitting.summon() }
    :take_cord => @sitting.take_cord()
    :start_afresh | :retry => restart_speech(:player)
    :next_trial | :next_night => put_up_guarded_charge(@trial.next())
  }
}

// Whatever was being heard is thrown away. This is the only way that one sitting replaces another.
pub fn put_up_charge(chosen: Trial, speaker: Speaker = :player) {
  @sitting = Sitting(chosen, speaker: speaker)
  double_press.unguard_charge()
  release_all()
}

// The second half of a double press won't take this charge down.
pub fn put_up_guarded_charge(chosen: Trial) {
  put_up_charge(chosen)
  double_press.guard_charge()
}

// The same trial begins again, and its jury is called without waiting for the charge to be read.
pub fn restart_speech(speaker: Speaker) {
  put_up_charge(@trial, speaker: speaker)
  @sitting.summon()
}

pub fn hold(grip: Grip) {
  if @can_speak and not calendar.is_open { _ = @grips.add(grip) }
}

pub fn release(grip: Grip) { _ = @grips.swap_remove(grip) }

pub fn release_all() { @grips.clear() }

// Steps the trial, plays the notes that this step makes, and saves any vote that it wins.
pub fn tick() {
  votes_before = @sitting.hearing.votes()
  @sitting.tick(@grips.size > 0)
  for note in notes_for(@sitting) { sound.play(note) }
  if @sitting.hearing.votes() > votes_before { saves.keep_own_votes(@sitting) }
}
