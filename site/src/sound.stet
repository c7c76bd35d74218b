// Sounds a chord on the instrument that she has chosen.
import storage
import ./harmony { Chord }
import ./synth { Instrument, Speaker }
import ./voicing

live saved_instrument = storage.slot("instrument", Instrument.piano)

// This is a copy of what's saved, so that she can still choose where nothing can be saved.
pub var instrument: Instrument = @saved_instrument.value

pub fn choose_instrument(chosen: Instrument) {
  @instrument = chosen
  @saved_instrument.set(chosen)
}

pub fn strike(chord: Chord) {
  Speaker.sound(voicing.voice(chord).sorted().map(voicing.hertz), @instrument)
}
