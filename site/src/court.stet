// The page's state: which trial is being heard, and whether the button is held.
import ./notes { notes_for }
import ./presses { longest_double_press }
import ./saves
import ./sitting { Sitting, Speaker }
import ./sound
import ./trials { Night, Trial }

// One of the things that can hold the button. The spout is open until the last of them lets go.
pub type Grip = key(Text) | pointer(Int)

// What the button does whenever it isn't for speaking.
pub table Step | label: Str {
  summon       | "Call the jury"
  take_cord    | "Plead it yourself"
  start_afresh | "Plead it yourself"
  retry        | "Plead again"
  next_trial   | "Next charge"
  next_night   | "Another night"
}

pub var sitting = Sitting(saves.record.opening())
var grips = Set<Grip>()

// The court stands still while this is true.
pub var is_calendar_open = false

// When the button or the calendar put this charge up, if one of them did.
var moved_on_at: MonotonicTime? = none

pub live trial = @sitting.trial
pub live phase = @sitting.phase
pub live is_watching = @sitting.speaker == :speechwriter
pub live can_speak = not @is_watching and @phase is :summons | :pleading
pub live is_held = @can_speak and @grips.size > 0
pub live is_acquitted = @sitting.hearing.has_majority()

pub live step: Step? = match @phase {
  _ if @sitting.has_cord_to_take() => :take_cord
  _ if @is_watching => :start_afresh
  :charge => :summon
  :verdict if not @is_acquitted => :retry
  :verdict if @trial.charge == :living => :next_night
  :verdict => :next_trial
  else => none
}

pub fn proceed() {
  if @is_calendar_open { return }
  next = @step else return
  match next {
    :summon => if not is_double_press() { @sitting.summon() }
    :take_cord => @sitting.take_cord()
    :start_afresh | :retry => start_over(:player)
    :next_trial | :next_night => move_on(@trial.next())
  }
}

fn move_on(next: Trial) {
  open(next)
  @moved_on_at = Clock.monotonic()
}

// The button that puts a charge up is also the one that takes it down. This goes by the time, since
// the browser's count of clicks leaves out keys, and presses on the picture.
fn is_double_press() -> Bool {
  @moved_on_at is some(time) and Clock.monotonic() - time < longest_double_press
}

pub fn open(chosen: Trial, speaker: Speaker = :player) {
  @sitting = Sitting(chosen, speaker: speaker)
  @moved_on_at = none
  release_all()
}

pub fn start_over(speaker: Speaker) {
  open(@trial, speaker: speaker)
  @sitting.summon()
}

pub fn open_calendar() {
  @is_calendar_open = true
  presses.ignore_repeats()
  release_all()
}

// The browser would hand the focus back to the night's button, and Space and Enter with it.
pub fn close_calendar() {
  @is_calendar_open = false
  presses.ignore_repeats()
  Window.focus("court")
}

pub fn choose(night: Night) {
  // Coming back to the same night never costs a speech. Any other choice puts up a charge.
  claim if night == old @sitting.trial.night and old @sitting.phase is not :charge | :verdict {
    open never called and proceed never called and hold never called
  } else {
    open called
  }

  is_mid_speech = @phase is :summons | :pleading | :count
  if night != @trial.night or not is_mid_speech { move_on(saves.record.first_to_hear(night)) }
  close_calendar()
}

pub fn hold(grip: Grip) {
  if @can_speak and not @is_calendar_open { _ = @grips.add(grip) }
}

pub fn release(grip: Grip) { _ = @grips.swap_remove(grip) }

pub fn release_all() { @grips.clear() }

// Steps the trial, plays the notes that this step makes, and saves any vote that it wins.
pub fn tick() {
  votes_before = @sitting.hearing.votes()
  @sitting.tick(@grips.size > 0)
  for note in notes_for(@sitting) { sound.play(note) }
  if @sitting.hearing.votes() > votes_before { saves.keep_own_votes(@sitting) }
}
