// Plays tones through the browser. It's a port, so that tests can hear them.
import browser

// The pitch ends at `slide` times where it began.
pub data Tone { frequency: F64, loudness: F64, seconds: F64, slide: F64, delay: F64 }

pub port Speaker {
  // A browser allows sound only after a click or a key press, so this is called when a game starts.
  prepare()
  play(tone: Tone)

  // Cuts off every tone that's ringing or waiting to start.
  hush()
}

var audio: AudioContext? = none

// The tones since the last hush all go through this.
var output: GainNode? = none

pub data WebAudio {}

pub WebAudio is Speaker {
  fn prepare(self) {
    if speaker.audio is none and window.supports("AudioContext") { speaker.audio = AudioContext() }
  }

  fn play(self, tone: Tone) {
    context = speaker.audio else return
    start = context.current_time + tone.delay
    end = start + tone.seconds
    wave = OscillatorNode(context)
    wave.frequency.set_value_at_time(tone.frequency, start)
    wave.frequency.exponential_ramp_to_value_at_time(tone.frequency * tone.slide, end)
    volume = GainNode(context, gain: 0.0)
    volume.gain.set_value_at_time(0.0, start)
    volume.gain.linear_ramp_to_value_at_time(tone.loudness, start + 0.005)
    volume.gain.exponential_ramp_to_value_at_time(0.0005, end)
    wave.connect(volume)
    volume.connect(output_of(context))
    wave.start(start)
    wave.stop(end)
  }

  fn hush(self) {
    if speaker.output is some(node) { node.disconnect() }
    speaker.output = none
  }
}

fn output_of(context: AudioContext) -> GainNode {
  if @output is some(node) { return node }
  node = GainNode(context)
  node.connect(context.destination)
  @output = node
  node
}
