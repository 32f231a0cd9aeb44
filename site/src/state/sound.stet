// The sound of wood on wood.
import browser
import storage
import ../physics/anatomy { build }
import ../physics/clatter { Noise }

// More noises than this in one frame would only be louder.
const most_at_once = 3

live wanted = storage.slot("sound", true)
pub live is_on = @wanted.value

// A browser only allows sound after a press, so this isn't made until there's been one.
var audio: AudioContext? = none

pub fn toggle() {
  @wanted.set(not @is_on)
  allow()
}

// Call this from the handler of a press or a key.
pub fn allow() {
  if not @is_on { return }
  if @audio is none and window.supports("AudioContext") { @audio = AudioContext() }
  wake()
}

action wake() {
  restart if running

  if @audio is some(audio) and audio.state == :suspended { await audio.resume() }
}

pub fn play(noises: [Noise]) {
  context = @audio else return
  if not @is_on or context.state != :running { return }
  for i, noise in noises[..min(noises.size, most_at_once)] {
    start = context.current_time + 0.005 * F64(i)
    match noise {
      :seated(bead) => knock(context, start, build(bead).radius + F64(bead % 7) * 0.3, 0.03)
      :landed(radius) => knock(context, start, radius * 3.0, 0.07)
    }
  }
}

// Call this from the handler of a poke.
pub fn play_poke() {
  if @is_on { Fingertip.knock() }
}

// A poke's knock goes through a port, so that a test can count them.
pub port Fingertip {
  knock()
}

pub data Loudspeaker {}

pub Loudspeaker is Fingertip {
  fn knock(self) { knock_softly() }
}

// A poke may be the page's first press, and then its knock waits for the sound to start.
fn knock_softly() {
  allow()
  context = @audio else return
  knock(context, context.current_time, 26.0, 0.06, loudness: 0.07)
}

// A struck block rings briefly on two notes that aren't in tune, and lower if it's larger.
fn knock(context: AudioContext, start: F64, size: F64, seconds: F64, loudness: F64 = 0.13) {
  for overtone in [1.0, 2.37] {
    tone = OscillatorNode(context, frequency: overtone * 11_000.0 / size)
    volume = GainNode(context)
    volume.gain.set_value_at_time(loudness / overtone, start)
    volume.gain.exponential_ramp_to_value_at_time(0.001, start + seconds / overtone)
    tone.connect(volume)
    volume.connect(context.destination)
    tone.start(start)
    tone.stop(start + seconds)
  }
}
