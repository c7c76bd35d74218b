import ./harmony { all_keys }
import ./route_model { earlier_route }
import ./spelling { Spelling }

fn chords_from_c(hour: harmony.Hour, mode: Mode) -> Text {
  steps(Key { hour: 0, mode: :major }, Key { hour, mode })
    .map(step => Spelling {}.chord_name(step.role))
    .join(" ")
}

expect chords_from_c(1, :major) == "Am D7 G"
expect chords_from_c(4, :major) == "Em F♯m B7 E"
expect chords_from_c(6, :major) == "Am B C♯7 F♯"
expect chords_from_c(7, :major) == "G Fm A♭7 D♭"
expect chords_from_c(0, :minor) == "Dm E7 Am"
expect chords_from_c(9, :minor) == "G G7 Cm"
expect chords_from_c(8, :minor) == "C C7 Fm"
expect chords_from_c(11, :major) == "Dm C7 F"

// A breadth-first search, which knows nothing of the circle of fifths.
fn search(from: Key, to: Key) -> Int {
  var reached: List<Key> = [from], changes = 0
  while not reached.has(to) {
    chords = reached.flat_map(key => key.roles()).map(role => role.chord())
    reached = all_keys.filter(key => chords.any(chord => key.has(chord)))
    changes += 1
  }

  changes
}

test "every route is as short as a search finds, and never asks for a chord twice running" {
  for from in all_keys {
    for to in all_keys {
      expect shortest(from, to).size == search(from, to)
      chords = steps(from, to).map(step => step.role.chord())
      for i in 1..chords.size { expect chords[i] != chords[i - 1] }
    }
  }
}

test "an earlier route that's still shortest stays, and others stop at the first minor key that will do" {
  for from in all_keys {
    for to in all_keys {
      found = shortest(from, to).map(pivot => (pivot.from.chord(), pivot.to.key))
      if earlier_route(from, to).size == found.size {
        expect found == earlier_route(from, to)
      } else if found.size == 2 {
        way = if from.hours_to(to) > 0 { 1 } else { -1 }
        stops =
          List.filled_by(6, i => Key { hour: (from.hour + way * i).floor_mod(12), mode: :minor })
        expect found[0].1 == stops.first_where(it => search(from, it) == 1 and search(it, to) == 1)
      }
    }
  }
}
