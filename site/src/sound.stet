// The office's noises, which are synthesized as they're needed.
import browser
import storage
import ./rules/application { Entry }

live muted = storage.slot("in-triplicate.muted", false)
pub live is_muted = @muted.value

// A browser allows sound only after a click or a key press, so this is made for the first noise.
var audio: AudioContext? = none

// A tone that slides between two pitches as it dies away.
data Noise { wave: OscillatorType, from: F64, to: F64, volume: F64, seconds: F64 }

const thud = Noise { wave: :triangle, from: 170.0, to: 40.0, volume: 0.7, seconds: 0.16 }
const clack = Noise { wave: :square, from: 900.0, to: 120.0, volume: 0.08, seconds: 0.04 }
const groan = Noise { wave: :sawtooth, from: 196.0, to: 65.0, volume: 0.15, seconds: 0.8 }

// A bell rings once for each permit that a press wins, a note higher each time.
const bells = [784.0, 988.0, 1175.0, 1568.0]

pub fn toggle() { @muted.set(not @is_muted) }

// A finger earns the right to sound only as it lifts, so the first tap's noise has to wait for
// that.
pub action wake() {
  restart if running

  context = @audio else return
  if context.state == :suspended { await context.resume() }
}

pub fn play_press(entry: Entry) {
  play(thud)
  play(clack)
  if entry.has(:cancels) { play(groan, delay: 0.1) }
  for turn, pitch in bells[..min(entry.successes(), bells.size)] {
    bell = Noise { wave: :sine, from: pitch, to: pitch, volume: 0.16, seconds: 0.7 }
    play(bell, delay: 0.1 + 0.11 * F64(turn))
  }
}

fn play(noise: Noise, delay: F64 = 0.0) {
  if @is_muted { return }
  if @audio is none and window.supports("AudioContext") { @audio = AudioContext() }
  context = @audio else return
  start = context.current_time + delay
  tone = OscillatorNode(context, type: noise.wave)
  tone.frequency.set_value_at_time(noise.from, start)
  tone.frequency.exponential_ramp_to_value_at_time(noise.to, start + noise.seconds)
  loudness = GainNode(context)
  loudness.gain.set_value_at_time(noise.volume, start)
  loudness.gain.exponential_ramp_to_value_at_time(0.001, start + noise.seconds)
  tone.connect(loudness)
  loudness.connect(context.destination)
  tone.start(start)
  tone.stop(start + noise.seconds)
}
