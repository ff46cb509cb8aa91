// Plays the tune.
import browser
import storage
import ./rules/tune { Note }

// A browser allows sound only after a click or a key press, so this is made when play begins.
var audio: AudioContext? = none

// If storage is full, the album warns of it.
live setting = storage.slot("sound", true, shows_notice: false)
pub live is_on = @setting.value

pub fn toggle() { @setting.set(not @is_on) }

pub action wake() {
  restart if running

  if @audio is none and window.supports("AudioContext") { @audio = AudioContext() }
  context = @audio else return

  // A phone suspends sound when it's interrupted. If it won't resume, the game is just silent.
  await context.resume() catch _ { return }
}

pub fn play(note: Note) {
  context = @audio else return
  if not @is_on or context.state != :running { return }

  start = context.current_time + note.delay
  end = start + note.voice.seconds
  hertz = 261.63 * (F64(note.pitch) / 12.0).exp2()
  tone = OscillatorNode(context, type: :triangle)
  tone.frequency.set_value_at_time(hertz, start)
  tone.frequency.exponential_ramp_to_value_at_time(hertz * note.voice.bend, end)

  volume = GainNode(context)
  volume.gain.set_value_at_time(0.0, start)
  volume.gain.linear_ramp_to_value_at_time(note.voice.loudness, start + 0.006)
  volume.gain.exponential_ramp_to_value_at_time(0.001, end)

  tone.connect(volume)
  volume.connect(context.destination)
  tone.start(start)
  tone.stop(end)
}
