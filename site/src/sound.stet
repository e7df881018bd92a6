// Plays the melody's notes, on something like a zither.
import browser
import icons { Icon }
import storage
import ./melody { Note }

const ringing_seconds = 1.6

live is_muted = storage.slot("is_muted", false)

// A browser allows sound only after a click or a key press, so this is made when a night starts.
var audio: AudioContext? = none

pub fn wake() {
  if @audio is none and window.supports("AudioContext") { @audio = AudioContext() }
}

pub fn play(notes: [Note]) {
  context = @audio else return
  if @is_muted.value { return }
  for note in notes { pluck(context, note) }
}

// A string sounds bright when it's plucked, and mellows as it dies away.
fn pluck(context: AudioContext, note: Note) {
  start = context.current_time + note.delay
  string = OscillatorNode(context, frequency: note.frequency(), type: :sawtooth)
  tone = BiquadFilterNode(context, type: :lowpass)
  tone.frequency.set_value_at_time(note.frequency() * 6.0, start)
  tone.frequency.exponential_ramp_to_value_at_time(note.frequency() * 1.2, start + 0.22)
  volume = GainNode(context, gain: 0.0)
  volume.gain.set_value_at_time(0.0, start)
  volume.gain.linear_ramp_to_value_at_time(note.volume, start + 0.006)
  volume.gain.exponential_ramp_to_value_at_time(0.0005, start + ringing_seconds)
  string.connect(tone)
  tone.connect(volume)
  volume.connect(context.destination)
  string.start(start)
  string.stop(start + ringing_seconds)
}

pub view SoundButton() {
  <button
    class="round sound"
    aria-label={if @is_muted.value { "Turn sound on" } else { "Turn sound off" }}
    on.click={@is_muted.set(not @is_muted.value)}
  >
    <Icon name={if @is_muted.value { icons.volume_x } else { icons.volume_2 }}/>
  </button>
}
