// A chime for each petal that comes free, and a plop for whatever hits the water.
import browser
import ../rules/bloom { Bloom }
import ../rules/pond { RippleCause, Pond }

// Any notes of a pentatonic scale sound well together, however many flowers are opening.
const scale = [0, 2, 4, 7, 9]
const lowest_note = 330.0

// This is made by a press of the button, since a browser allows no sound before one.
var audio: AudioContext? = none
pub var is_on = false

// Ripples with ids up to this have had their chance to be heard.
var heard_up_to = 0

pub fn toggle() {
  if @audio is none and window.supports("AudioContext") { @audio = AudioContext() }
  @is_on = not @is_on
  chime(0)
}

// Petals that come free in one step share a chime, except that each flicked one has its own.
pub fn chime_for(bloom: Bloom, first_turn: Int) {
  for turn, at in bloom.free_order() {
    if turn == first_turn or (turn > first_turn and bloom.petals[at].was_flicked) { chime(turn) }
  }
}

// The notes climb as a flower opens, and start again after two octaves.
fn chime(turn: Int) {
  semitones = scale[turn % 5] + 12 * (turn / 5 % 2)
  pitch = lowest_note * (F64(semitones) / 12.0).exp2()
  play(pitch, pitch, 0.13, 1.8)
  play(pitch * 3.0, pitch * 3.0, 0.02, 0.5)
}

table plops(cause: RippleCause) -> Bool {
  :splash or :dunk or :landing                  => true
  :lifting_out or :tap or :trail or :petal_down => false
}

// Ripples that begin in one step share a plop.
pub fn plop_for_new_ripples(pond: Pond) {
  if pond.ripples.any(it => it.id > @heard_up_to and plops(it.cause)) { plop() }
  @heard_up_to = pond.next_id
}

fn plop() {
  pitch = 180.0 + F64(Random.below(120))
  play(pitch, pitch * 3.5, 0.2, 0.16)
}

fn play(from: F64, to: F64, loudness: F64, seconds: F64) {
  if not @is_on { return }
  Speaker.play(from, to, loudness, seconds)
}

// All of the page's sound goes through this port, so that a test can listen to it.
pub port Speaker {
  play(from: F64, to: F64, loudness: F64, seconds: F64)
}

pub data WebAudio {}

pub WebAudio is Speaker {
  fn play(self, from: F64, to: F64, loudness: F64, seconds: F64) {
    context = sound.audio else return
    now = context.current_time
    tone = OscillatorNode(context, frequency: from)
    tone.frequency.set_value_at_time(from, now)
    tone.frequency.exponential_ramp_to_value_at_time(to, now + seconds)
    volume = GainNode(context, gain: 0.0)
    volume.gain.set_value_at_time(0.0, now)
    volume.gain.linear_ramp_to_value_at_time(loudness, now + 0.01)
    volume.gain.exponential_ramp_to_value_at_time(0.001, now + seconds)
    tone.connect(volume)
    volume.connect(context.destination)
    tone.start(now)
    tone.stop(now + seconds)
  }
}
