// Plays the melody's notes, on something like a zither.
import browser
import icons { Icon }
import storage
import ./input/presses { Button }
import ./melody { Note }

const ringing_seconds = 1.6

// A note that stopped dead would click.
const fading_seconds = 0.03

live is_muted = storage.slot("is_muted", false, on.outside_change: hush_if_muted())

// A browser allows sound only after a click or a key press, so this is made when a night starts.
var audio: AudioContext? = none

// Every note goes out through this. Turning the sound off closes it for good, with all of the notes
// that are ringing or queued, and later notes get a new one.
var outlet: GainNode? = none

pub fn wake() {
  if @audio is none and window.supports("AudioContext") { @audio = AudioContext() }
}

pub fn play(notes: [Note]) {
  claim if old @is_muted.value { pluck never called }

  context = @audio else return
  if @is_muted.value { return }
  for note in notes { pluck(context, note) }
}

fn open_outlet(context: AudioContext) -> GainNode {
  if @outlet is some(outlet) { return outlet }
  opened = GainNode(context)
  opened.connect(context.destination)
  @outlet = opened
  opened
}

fn hush_if_muted() {
  if not @is_muted.value { return }
  closing = @outlet.take() else return
  now = closing.context.current_time
  closing.gain.set_value_at_time(1.0, now)
  closing.gain.linear_ramp_to_value_at_time(0.0, now + fading_seconds)
}

fn switch_sound() {
  @is_muted.set(not @is_muted.value)
  hush_if_muted()
}

// A string sounds bright when it's plucked, and mellows as it dies away.
fn pluck(context: AudioContext, note: Note) {
  start = context.current_time + note.delay
  string = OscillatorNode(context, frequency: note.frequency(), type: :sawtooth)
  tone = BiquadFilterNode(context, type: :lowpass)
  tone.frequency.set_value_at_time(note.frequency() * 6.0, start)
  tone.frequency.exponential_ramp_to_value_at_time(note.frequency() * 1.2, start + 0.22)
  volume = GainNode(context, gain: 0.0)
  volume.gain.set_value_at_time(0.0, start)
  volume.gain.linear_ramp_to_value_at_time(note.volume, start + 0.006)
  volume.gain.exponential_ramp_to_value_at_time(0.0005, start + ringing_seconds)
  string.connect(tone)
  tone.connect(volume)
  volume.connect(open_outlet(context))
  string.start(start)
  string.stop(start + ringing_seconds)
}

pub view SoundButton() {
  <Button
    class="round sound"
    aria-label={if @is_muted.value { "Turn sound on" } else { "Turn sound off" }}
    on.click={switch_sound()}
  >
    <Icon name={if @is_muted.value { icons.volume_x } else { icons.volume_2 }}/>
  </Button>
}
