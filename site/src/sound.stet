// Boots on stone, breaking glass, and a bell for each pane. All of it is made from plain tones.
import storage
import ./rules/job { Event, Job }
import ./speaker { Speaker, Tone }

// Each pane rings the next note of a pentatonic scale, in semitones above the G below middle C.
const scale = [0, 2, 4, 7, 9, 12, 14, 16, 19, 21, 24, 26, 28]
const lowest_note = 196.0

live muted = storage.slot("is-muted", false)
pub live is_on = not @muted.value

pub fn toggle() { @muted.set(@is_on) }

// A bell rings for seconds, and another tab can turn the sound off too.
task hush_when_off {
  run while not @is_on

  Speaker.hush()
}

pub fn prepare() { Speaker.prepare() }

pub fn play(event: Event, job: Job) {
  match event {
    :kicked => tone(130.0, 0.2, 0.14, slide: 2.2)
    :landed => tone(120.0, 0.3, 0.12, slide: 0.45)
    :slipped => tone(330.0, 0.1, 0.3, slide: 0.4)
    :handed(_) => tone(1320.0, 0.04, 0.12)
    :cracked(_) => for shard in 0..12 {
      tone(F64(1800 + Random.below(4200)), 0.06, 0.18, delay: 0.004 * F64(shard * shard))
    }
    :fitted(_) if job.is_done() => for index, note in scale.reversed() {
      bell(note, 0.12 * F64(index))
    }
    :fitted(_) =>
      bell(scale[job.workshop.fitted_count() * scale.size / job.workshop.fitted.size], 0.0)
  }
}

// A bell's overtones aren't whole multiples of its note, and the higher ones die away sooner.
fn bell(semitones: Int, delay: F64) {
  frequency = lowest_note * (F64(semitones) / 12.0).exp2()
  for overtone in [1.0, 2.0, 3.01, 4.2] {
    tone(frequency * overtone, 0.13 / overtone, 2.8 / overtone, delay: delay)
  }
}

fn tone(frequency: F64, loudness: F64, seconds: F64, slide: F64 = 1.0, delay: F64 = 0.0) {
  if @is_on {
    Speaker.play(Tone { frequency, loudness, seconds, slide, delay })
  }
}
