// Every sound is made of a few sliding tones, so there's nothing to load.
import browser
import ./preferences

pub type Wave = sine | triangle

// The pitches are in hertz, and the times in seconds.
pub data Tone { wave: Wave, from: F64, to: F64, length: F64, delay: F64 }

// It's a port so that a test can listen.
pub port Speaker {
  play(tone: Tone)

  // Stops every tone, including those that are still to come.
  hush()
}

pub fn squelch() {
  tone(:sine, 260.0, 70.0, 0.3)
  tone(:sine, 90.0, 330.0, 0.12, delay: 0.3)
}

pub fn knock() {
  tone(:sine, 260.0, 110.0, 0.2)
  tone(:triangle, 520.0, 300.0, 0.09, delay: 0.25)
  tone(:triangle, 210.0, 170.0, 0.2, delay: 0.25)
}

pub fn footfall() { tone(:sine, 130.0, 55.0, 0.18) }

pub fn plunge() {
  tone(:triangle, 220.0, 40.0, 0.8, delay: 0.3)
  for i, pitch in [150.0, 210.0, 130.0, 240.0] {
    tone(:sine, pitch, pitch * 2.5, 0.1, delay: 0.7 + 0.17 * F64(i))
  }
}

pub fn fanfare() {
  for i, pitch in [293.66, 349.23, 392.0, 440.0, 587.33] {
    tone(:triangle, pitch, pitch, 1.4, delay: 1.9 + 0.4 * F64(i))
  }
}

fn tone(wave: Wave, from: F64, to: F64, length: F64, delay: F64 = 0.0) {
  if preferences.has_sound { Speaker.play(Tone { wave, from, to, length, delay }) }
}

task hush_when_muted {
  run while not preferences.has_sound

  Speaker.hush()
}

// A browser allows sound only after a click or a key press, so this is made for the first tone.
var audio: AudioContext? = none

fn open_audio() -> AudioContext? {
  if @audio is none and window.supports("AudioContext") { @audio = AudioContext() }
  @audio
}

action close_audio() {
  overlap if running

  context = @audio.take() else return
  await context.close()
}

pub data WebAudio {}

pub WebAudio is Speaker {
  fn play(self, tone: Tone) {
    context = open_audio() else return
    start = context.current_time + tone.delay
    end = start + tone.length
    shape: OscillatorType = if tone.wave == :sine { :sine } else { :triangle }
    source = OscillatorNode(context, frequency: tone.from, type: shape)
    source.frequency.set_value_at_time(tone.from, start)
    source.frequency.exponential_ramp_to_value_at_time(tone.to, end)
    volume = GainNode(context)
    volume.gain.set_value_at_time(0.18, start)
    volume.gain.exponential_ramp_to_value_at_time(0.001, end)
    source.connect(volume)
    volume.connect(context.destination)
    source.start(start)
    source.stop(end)
  }

  fn hush(self) { close_audio() }
}
