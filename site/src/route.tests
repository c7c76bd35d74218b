import ./harmony { all_keys }
import ./spelling { Spelling }

fn chords_from_c(hour: harmony.Hour, mode: Mode) -> Text {
  steps(Key { hour: 0, mode: :major }, Key { hour, mode })
    .map(step => Spelling {}.chord_name(step.role))
    .join(" ")
}

expect chords_from_c(1, :major) == "Am D G"
expect chords_from_c(4, :major) == "Em F♯m B E"
expect chords_from_c(6, :major) == "Em F♯m G♯m C♯ F♯"
expect chords_from_c(7, :major) == "Dm Cm B♭m A♭ D♭"
expect chords_from_c(0, :minor) == "Dm G Am"
expect chords_from_c(9, :minor) == "Dm E♭ B♭ Cm"

// A breadth-first search, which knows nothing of the circle of fifths.
fn search(from: Key, to: Key) -> Int {
  var reached: List<Key> = [from], changes = 0
  while not reached.has(to) {
    chords = reached.flat_map(key => key.roles()).map(role => role.chord())
    reached = all_keys.filter(key => chords.any(chord => key.has(chord)))
    changes += 1
  }

  changes
}

test "every route is as short as a search finds, and never asks for a chord twice running" {
  for from in all_keys {
    for to in all_keys {
      expect shortest(from, to).size == search(from, to)
      chords = steps(from, to).map(step => step.role.chord())
      for i in 1..chords.size { expect chords[i] != chords[i - 1] }
    }
  }
}
