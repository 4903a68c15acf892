// The door lock's beeps. They're off until the player turns them on.
import browser
import storage
import ./position { Outcome }

const note_seconds = 0.13

live setting = storage.slot("sound", false)
pub live is_on = @setting.value

// A browser allows sound only after a click or a key press, so this is made for the first note.
var audio: AudioContext? = none

pub fn toggle() {
  @setting.set(not @is_on)
  beep(:survived)
}

pub fn beep(outcome: Outcome) {
  match outcome {
    :survived => play([880.0, 1318.5])
    :died => play([196.0, 185.0, 130.8])
  }
}

pub fn fanfare() { play([523.3, 659.3, 784.0, 1046.5]) }

fn play(frequencies: [F64]) {
  if not @is_on { return }
  if @audio is none and window.supports("AudioContext") { @audio = AudioContext() }
  context = @audio else return
  for index, frequency in frequencies {
    start = context.current_time + F64(index) * note_seconds
    tone = OscillatorNode(context, frequency: frequency, type: :triangle)
    volume = GainNode(context)
    volume.gain.set_value_at_time(0.15, start)
    volume.gain.exponential_ramp_to_value_at_time(0.001, start + 0.6)
    tone.connect(volume)
    volume.connect(context.destination)
    tone.start(start)
    tone.stop(start + 0.6)
  }
}
