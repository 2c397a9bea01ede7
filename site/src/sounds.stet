// The sounds of the bench. They follow the peel, and have no say in it.
import browser
import storage
import ./art/easel { scatter }
import ./bench
import ./rules/course { thickness_ahead }
import ./rules/peel { breaking_strain }

live muting = storage.slot("muted", false)
pub live is_muted = @muting.value

pub fn toggle_mute() { @muting.set(not @is_muted) }

var audio: AudioContext? = none

// A browser allows sound only from a click or a key press, so the page calls this on each.
pub action wake() {
  overlap if running

  if @audio is none and window.supports("AudioContext") { @audio = AudioContext() }
  context = @audio else return
  if context.state != :running {
    await context.resume() catch _ {}
  }
}

live reached = bench.peel.split.reached
live tilt = bench.peel.tilt()
live last_mark = bench.peel.marks.last()

// The crack ticks as it runs, and the pitch climbs with the strain.
task crackle {
  restart on @reached

  if @reached == 0 { return }
  strain = F64(bench.peel.strain) / F64(breaking_strain)
  for delay in [0.0, 0.02 + 0.03 * scatter(@reached, 1)] {
    pitch = 1500.0 + 2600.0 * strain + 900.0 * scatter(@reached, 2) + 9000.0 * delay
    ring(pitch, 0.015 + 0.035 * strain, 0.025, delay: delay)
  }
}

// A resting blade keeps time, so that a restart can be made by ear.
task beat_time {
  restart on @tilt

  if not bench.is_blade_in or bench.is_over or bench.peel.is_pushing { return }
  ring(note(2 + 2 * @tilt.rise), 0.035, 0.16)
}

task announce_marks {
  restart on @last_mark

  mark = @last_mark else return
  match mark.cause {
    :steered(_) => ring(note(16 - min(thickness_ahead(bench.peel.split), 16) / 2), 0.09, 0.7)
    :slipped => for pitch in [140.0, 197.0, 2900.0] { ring(pitch, 0.12, 0.14) }
    :struck(_) => for pitch in [620.0, 877.0, 1310.0] { ring(pitch, 0.07, 0.35) }
  }
}

task announce_the_leaf {
  run while bench.is_over

  chime([5, 7, 8, 10])
}

pub fn chime(steps: [Int]) {
  for i, step in steps { ring(note(step), 0.08, 1.4, delay: F64(i) * 0.09) }
}

// Notes of a pentatonic scale sound well in any order.
fn note(step: Int) -> F64 {
  semitones = step / 5 * 12 + [0, 2, 4, 7, 9][step % 5]
  261.6 * (F64(semitones) / 12.0).exp2()
}

fn ring(frequency: F64, volume: F64, seconds: F64, delay: F64 = 0.0) {
  if @is_muted { return }
  context = @audio else return
  start = context.current_time + delay
  tone = OscillatorNode(context, frequency: frequency, type: :triangle)
  envelope = GainNode(context)
  envelope.gain.set_value_at_time(volume, start)
  envelope.gain.exponential_ramp_to_value_at_time(0.0005, start + seconds)
  tone.connect(envelope)
  envelope.connect(context.destination)
  tone.start(start)
  tone.stop(start + seconds)
}
