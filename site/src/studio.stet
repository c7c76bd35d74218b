// The page's state, and everything that changes it.
import ./harmony { Chord, Key }
import ./song { Song }
import ./spelling { WrittenKey }
import ./synth { Instrument, Speaker }
import ./voicing

pub var current = Song {}
pub var instrument = Instrument.piano

pub live spelling = @current.spelling
pub live recent = @current.recent_chords()

pub fn play(chord: Chord) {
  @current.play(chord)
  sound(chord)
}

pub fn sound(chord: Chord) {
  Speaker.sound(voicing.voice(chord).sorted().map(voicing.hertz), @instrument)
}

pub fn choose_instrument(chosen: Instrument) { @instrument = chosen }

pub fn compare_with(neighbor: Key) { @current.compare_with(neighbor) }

pub fn head_for(to: Key) {
  if @current.destination() != to { @current.head_for(to) }
}

pub fn end_trip() { @current.trip = none }

pub fn choose_destination(to: WrittenKey) {
  head_for(to.key())
  @current.spelling.adopt(to)
}

pub fn choose_home(home: WrittenKey) {
  @current.jump_to(home.key())
  @current.spelling.adopt(home)
}
