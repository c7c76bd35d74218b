// A small FM synthesizer, on the browser's Web Audio.
import browser
import json { Json }
import random

// Each note is a sine wave that's bent by another, `ratio` times as high. `bite` is how far it's
// bent at first, and the other columns are in seconds.
pub table Instrument | label: Str        | ratio: F64 | bite: F64 | attack: F64 | decay: F64 | strum: F64 {
  piano              | "Electric piano"  | 1.0        | 2.0       | 0.005       | 0.9        | 0.012
  strings            | "Plucked strings" | 3.0        | 1.8       | 0.003       | 0.55       | 0.05
  ocarinas           | "Clay ocarinas"   | 2.0        | 0.5       | 0.12        | 1.3        | 0.0
}

pub Instrument is Json

// It's a port so that tests can hear what the page plays.
pub port Speaker {
  sound(frequencies: [F64], instrument: Instrument)
}

const note_volume = 0.14

// Everything is played into `input`. `last_chord` is kept so that the next one can damp it.
type Rig { context: AudioContext, input: GainNode, last_chord: GainNode? = none }

// A browser allows sound only after a click or a key press, so this is made for the first chord.
var rig: Rig? = none

pub data Synth {}

pub Synth is Speaker {
  fn sound(self, frequencies: [F64], instrument: Instrument) {
    start_chord(frequencies, instrument)
  }
}

fn start_chord(frequencies: [F64], instrument: Instrument) {
  if @rig is none and window.supports("AudioContext") { @rig = Rig() }
  if edit @rig is some(rig) { rig.strum(frequencies, instrument) }
  wake()
}

// A phone suspends the sound when it's locked or takes a call.
action wake() {
  restart if running

  context = @rig?.context else return
  if context.state != :running { await context.resume() }
}

fn Rig.new() -> Rig {
  context = AudioContext()
  input = GainNode(context)
  room = ConvolverNode(context, buffer: room_echo(context))
  room_volume = GainNode(context, gain: 0.3)
  limiter = DynamicsCompressorNode(context, threshold: -8)
  input.connect(limiter)
  input.connect(room)
  room.connect(room_volume)
  room_volume.connect(limiter)
  limiter.connect(context.destination)
  Rig { context, input }
}

// Noise that dies away over a second sounds much like a small room.
fn room_echo(context: AudioContext) -> AudioBuffer {
  length = context.sample_rate.to_int() else panic("a sample rate is a plain number")
  echo = AudioBuffer(length: length, number_of_channels: 2, sample_rate: context.sample_rate)
  var noise = random.new(1)
  for channel in 0..2 {
    samples = List.filled_by(
      length,
      i => F32((noise.float() - 0.5) * (1.0 - F64(i) / F64(length)).pow(3.0)),
    )
    echo.copy_to_channel(samples, channel)
  }

  echo
}

fn Rig.strum(edit self, frequencies: [F64], instrument: Instrument) {
  now = @context.current_time
  if @last_chord is some(last) { last.gain.set_target_at_time(0, now, 0.05) }
  chord = GainNode(@context)
  chord.connect(@input)
  for i, frequency in frequencies {
    start_note(@context, frequency, instrument, now + 0.015 + F64(i) * instrument.strum)
      .connect(chord)
  }

  @last_chord = chord
}

fn start_note(
  context: AudioContext,
  frequency: F64,
  instrument: Instrument,
  start: F64,
) -> GainNode {
  tone = OscillatorNode(context, frequency: frequency)
  bender = OscillatorNode(context, frequency: frequency * instrument.ratio)
  widest_bend = frequency * instrument.ratio * instrument.bite
  bend = GainNode(context, gain: widest_bend)
  bend.gain.set_target_at_time(widest_bend * 0.3, start, instrument.decay / 3.0)

  volume = GainNode(context, gain: 0)
  volume.gain.set_value_at_time(0, start)
  volume.gain.linear_ramp_to_value_at_time(note_volume, start + instrument.attack)
  volume.gain.set_target_at_time(0, start + instrument.attack, instrument.decay)

  bender.connect(bend)
  bend.connect(tone.frequency)
  tone.connect(volume)
  for oscillator in [tone, bender] {
    oscillator.start(start)
    oscillator.stop(start + instrument.decay * 7.0)
  }

  volume
}
