// Chooses the octave for each note of a chord. Notes are MIDI numbers, where middle C is 60.
import ./harmony { Chord, Pitch }

const lowest_bass = 41
const lowest_upper = 57

fn first_from(lowest: Int, pitch: Pitch) -> Int { lowest + (pitch - lowest).floor_mod(12) }

// The root in the bass, and then the three or four notes. Those always lie in one and the same
// octave, so a note that two chords share stays where it is, as it would under a pianist's hand.
pub fn voice(chord: Chord) -> List<Int> {
  claim result.size == if chord.seventh is none { 4 } else { 5 }
  claim result[0] % 12 == chord.root
  claim every i, pitch in chord.pitches() {
    result[i + 1] % 12 == pitch and result[i + 1] > result[0]
  }

  [first_from(lowest_bass, chord.root)]
    + chord.pitches().map(pitch => first_from(lowest_upper, pitch))
}

pub fn hertz(note: Int) -> F64 { 440.0 * 2.0.pow(F64(note - 69) / 12.0) }

expect voice(Chord { root: 0, quality: :major }) == [48, 60, 64, 67]
expect voice(Chord { root: 9, quality: :minor }) == [45, 57, 60, 64]
expect voice(Chord { root: 7, quality: :major, seventh: :minor }) == [43, 67, 59, 62, 65]
expect hertz(69) == 440.0 and hertz(60).to_fixed(2) == "261.63"
