// The page's state, and everything that changes it.
import ./harmony { Chord, Key }
import ./song { Song }

pub var current = Song {}

pub live spelling = @current.spelling
pub live recent = @current.recent_chords()

pub fn play(chord: Chord) { @current.play(chord) }

pub fn compare_with(neighbor: Key) { @current.compare_with(neighbor) }
