// Boots on stone, breaking glass, and a bell for each pane. All of it is made from plain tones.
import browser
import storage
import ./rules/job { Event, Job }

// Each pane rings the next note of a pentatonic scale, in semitones above the G below middle C.
const scale = [0, 2, 4, 7, 9, 12, 14, 16, 19, 21, 24, 26, 28]
const lowest_note = 196.0

live muted = storage.slot("is-muted", false)
pub live is_on = not @muted.value

// A browser allows sound only after a click or a key press, so this is made when a game starts.
var audio: AudioContext? = none

pub fn toggle() { @muted.set(@is_on) }

pub fn prepare() {
  if @audio is none and window.supports("AudioContext") { @audio = AudioContext() }
}

pub fn play(event: Event, job: Job) {
  match event {
    :kicked => tone(130.0, 0.2, 0.14, slide: 2.2)
    :landed => tone(120.0, 0.3, 0.12, slide: 0.45)
    :slipped => tone(330.0, 0.1, 0.3, slide: 0.4)
    :handed(_) => tone(1320.0, 0.04, 0.12)
    :cracked(_) => for shard in 0..12 {
      tone(F64(1800 + Random.below(4200)), 0.06, 0.18, delay: 0.004 * F64(shard * shard))
    }
    :fitted(_) if job.is_done() => for index, note in scale.reversed() {
      bell(note, 0.12 * F64(index))
    }
    :fitted(_) =>
      bell(scale[job.workshop.fitted_count() * scale.size / job.workshop.fitted.size], 0.0)
  }
}

// A bell's overtones aren't whole multiples of its note, and the higher ones die away sooner.
fn bell(semitones: Int, delay: F64) {
  frequency = lowest_note * (F64(semitones) / 12.0).exp2()
  for overtone in [1.0, 2.0, 3.01, 4.2] {
    tone(frequency * overtone, 0.13 / overtone, 2.8 / overtone, delay: delay)
  }
}

// The pitch ends at `slide` times where it began.
fn tone(frequency: F64, loudness: F64, seconds: F64, slide: F64 = 1.0, delay: F64 = 0.0) {
  context = @audio else return
  if not @is_on { return }
  (start, end) = (context.current_time + delay, context.current_time + delay + seconds)
  wave = OscillatorNode(context)
  wave.frequency.set_value_at_time(frequency, start)
  wave.frequency.exponential_ramp_to_value_at_time(frequency * slide, end)
  volume = GainNode(context, gain: 0.0)
  volume.gain.set_value_at_time(0.0, start)
  volume.gain.linear_ramp_to_value_at_time(loudness, start + 0.005)
  volume.gain.exponential_ramp_to_value_at_time(0.0005, end)
  wave.connect(volume)
  volume.connect(context.destination)
  wave.start(start)
  wave.stop(end)
}
