// Plays notes, unless the sound is turned off.
import browser
import storage
import ./notes { Note }

live setting = storage.slot("sound", true, shows_notice: false)
pub live is_on = @setting.value
pub live is_unsaved = @setting.has_failed

var audio: AudioContext? = none

pub fn toggle() { @setting.set(not @is_on) }

// A browser only lets sound begin while the person is pressing something.
pub action wake() {
  restart if running

  if not @is_on or not window.supports("AudioContext") { return }
  if @audio is none { @audio = AudioContext() }
  context = @audio else return

  // If the browser refuses, the game goes on in silence.
  await context.resume() catch _ {}
}

pub fn play(note: Note) {
  context = @audio else return
  if not @is_on or context.state != :running { return }

  is_drip = note.voice == :drip
  start = context.current_time + note.delay
  end = start + if is_drip { 0.1 } else { 1.5 }
  tone = OscillatorNode(context, type: if is_drip { :sine } else { :triangle })
  tone.frequency.set_value_at_time(note.pitch, start)
  if is_drip {
    tone.frequency.exponential_ramp_to_value_at_time(note.pitch * 1.7, end)
  }

  volume = GainNode(context, gain: 0)
  volume.gain.set_value_at_time(0, start)
  volume.gain.linear_ramp_to_value_at_time(note.volume, start + 0.005)
  volume.gain.exponential_ramp_to_value_at_time(0.0005, end)
  tone.connect(volume)
  volume.connect(context.destination)
  tone.start(start)
  tone.stop(end)
}
