// Chooses the octave for each note of a chord. Notes are MIDI numbers, where middle C is 60.
import ./harmony { Chord, Pitch }

const lowest_bass = 41
const lowest_upper = 57

fn first_from(lowest: Int, pitch: Pitch) -> Int { lowest + (pitch - lowest).floor_mod(12) }

// The root in the bass, and then the three notes. Those always lie in one and the same octave, so
// a note that two chords share stays where it is, as it would under a pianist's hand.
pub fn voice(chord: Chord) -> [Int; 4] {
  claim result[0] % 12 == chord.root
  claim every i in 0..3 {
    result[i + 1] % 12 == chord.pitches()[i] and result[i + 1] > result[0]
  }

  [root, third, fifth] = chord.pitches()
  [
    first_from(lowest_bass, root),
    first_from(lowest_upper, root),
    first_from(lowest_upper, third),
    first_from(lowest_upper, fifth),
  ]
}

pub fn hertz(note: Int) -> F64 { 440.0 * 2.0.pow(F64(note - 69) / 12.0) }

expect voice(Chord { root: 0, quality: :major }) == [48, 60, 64, 67]
expect voice(Chord { root: 9, quality: :minor }) == [45, 57, 60, 64]
expect hertz(69) == 440.0 and hertz(60).to_fixed(2) == "261.63"
