// Every sound is a short glide of one oscillator.
import browser
import storage
import ./happenings { Happening }

// The semitones of a pentatonic scale, so that froglets who land together are in tune.
const scale = [0, 2, 4, 7, 9]

live saved = storage.slot("is_muted", false)
pub live is_muted = @saved.value

var audio: AudioContext? = none

pub fn toggle() { @saved.set(not @is_muted) }

// A browser allows sound only after a click, a key or a lifted finger, so those call this.
pub action allow() {
  restart if running

  if @audio is none and window.supports("AudioContext") { @audio = AudioContext() }
  context = @audio else return
  await context.resume() catch _ { return }  // The game goes on without sound.
}

pub fn play(happening: Happening) {
  wobble = 1.0 + F64(Random.below(30)) / 100.0
  match happening {
    :splash(_) => glide(210.0 * wobble, 520.0 * wobble, 0.07, 0.1)
    :pop(_) => glide(380.0 * wobble, 1300.0 * wobble, 0.22, 0.05)
    :plop(_) => glide(620.0 * wobble, 240, 0.09, 0.03)
    :settle => glide(300.0 * wobble, 400.0 * wobble, 0.12, 0.08, wave: :triangle)
    :stamp => for bounce in 0..3 {
      glide(110, 260, 0.16, 0.26 / F64(bounce + 1), wave: :triangle, delay: 0.1 * F64(bounce))
    }
    :fling => glide(260.0 * wobble, 1700.0 * wobble, 0.5, 0.04)
    :board(level) => glide(note(level) * 0.94, note(level), 0.3, 0.09, wave: :triangle)
    :dunk(_) => for bubble in 0..4 {
      glide(130, 330.0 - 40.0 * F64(bubble), 0.13, 0.16, delay: 0.09 * F64(bubble))
    }
    :wake => glide(95, 42, 1.3, 0.16, wave: :sawtooth)
  }
}

pub fn play_fanfare() {
  for beat, step in [0, 2, 3, 5, 3, 5, 7] {
    glide(note(step), note(step), 0.4, 0.11, wave: :triangle, delay: 0.3 + 0.14 * F64(beat))
  }
}

// A tower climbs the scale as it grows, for two octaves and then round again.
fn note(step: Int) -> F64 {
  523.25 * (F64(step / 5 % 2) + F64(scale[step % 5]) / 12.0).exp2()
}

fn glide(
  from: F64,
  to: F64,
  seconds: F64,
  loudness: F64,
  wave: OscillatorType = :sine,
  delay: F64 = 0.0,
) {
  context = @audio else return
  if @is_muted or context.state != :running { return }
  start = context.current_time + delay
  tone = OscillatorNode(context, type: wave)
  tone.frequency.set_value_at_time(from, start)
  tone.frequency.exponential_ramp_to_value_at_time(to, start + seconds * 0.6)
  volume = GainNode(context, gain: 0)
  volume.gain.set_value_at_time(0, start)
  volume.gain.linear_ramp_to_value_at_time(loudness, start + 0.008)
  volume.gain.exponential_ramp_to_value_at_time(0.001, start + seconds)
  tone.connect(volume)
  volume.connect(context.destination)
  tone.start(start)
  tone.stop(start + seconds)
}
