import ./harmony { all_keys }
import ./pot_names { PotNames }
import ./route_model { route_before_dominants, shortest_routes }

fn chords_from_c(hour: harmony.Hour, mode: Mode) -> Text {
  steps(Key { hour: 0, mode: :major }, Key { hour, mode })
    .map(step => PotNames {}.chord_name(step.role))
    .join(" ")
}

expect chords_from_c(1, :major) == "Am D7 G"
expect chords_from_c(4, :major) == "Em F♯m B7 E"
expect chords_from_c(6, :major) == "Am B C♯7 F♯"
expect chords_from_c(7, :major) == "G Fm A♭7 D♭"
expect chords_from_c(0, :minor) == "Dm E7 Am"
expect chords_from_c(9, :minor) == "G G7 Cm"
expect chords_from_c(8, :minor) == "C C7 Fm"
expect chords_from_c(11, :major) == "Dm C7 F"

// A breadth-first search, which knows nothing of the circle of fifths.
fn search(from: Key, to: Key) -> Int {
  var reached: List<Key> = [from], changes = 0
  while not reached.has(to) {
    chords = reached.flat_map(key => key.roles()).map(role => role.chord())
    reached = all_keys.filter(key => chords.any(chord => key.has(chord)))
    changes += 1
  }

  changes
}

test "every route is as short as a search finds, and never asks for a chord twice running" {
  for from in all_keys {
    for to in all_keys {
      expect shortest(from, to).size == search(from, to)
      chords = steps(from, to).map(step => step.role.chord())
      for i in 1..chords.size { expect chords[i] != chords[i - 1] }
    }
  }
}

test "an earlier route that's still shortest stays, and others stop at the first minor key that will do" {
  for from in all_keys {
    for to in all_keys {
      found = shortest(from, to).map(pivot => (pivot.from.chord(), pivot.to.key))
      if route_before_dominants(from, to).size == found.size {
        expect found == route_before_dominants(from, to)
      } else if found.size == 2 {
        direction = if from.hours_to(to) > 0 { 1 } else { -1 }
        stops = List.filled_by(6, i => Key {
          hour: (from.hour + direction * i).floor_mod(12),
          mode: :minor,
        })

        expect found[0].1 == stops.first_where(it => search(from, it) == 1 and search(it, to) == 1)
      }
    }
  }
}

// Each route that's offered from C major as its first pivot is turned down, and the key it enters.
fn offers_from_c(hour: harmony.Hour, mode: Mode) -> Text {
  var turned_down = List<Chord>(), offers = List<Text>()
  while shortest_without(Key { hour: 0, mode: :major }, Key { hour, mode }, turned_down)
      is some(pivots) {
    offers.push(
      "{PotNames {}.chord_name(pivots[0].from)} to {PotNames {}.key_name(pivots[0].to.key)}"
    )
    turned_down.push(pivots[0].from.chord())
  }

  offers.join(", ")
}

expect offers_from_c(1, :major) == "Am to G major, C to G major, Em to G major, G to G major"
expect offers_from_c(2, :major) == "Em to D major, G to D major"
expect offers_from_c(9, :minor) == "G to C minor"
expect offers_from_c(0, :minor).replace(" to A minor", "") == "Dm, F, C, Em, Am, G, B°"

expect offers_from_c(4, :major)
  == "Em to D major, G to D major, Dm to A minor, F to A minor, C to A minor, Am to A minor, "
    + "B° to A minor"

test "the route is the first of the shortest that has no chord that was turned down" (
  from: Key,
  to: Key,
  own: [Bool; 8],
  theirs: [Bool; 8],
) {
  if from == to { return }
  var turned_down = List<Chord>()
  for (key, picks) in [(from, own), (to, theirs)] {
    for i, role in key.roles() {
      if picks[i] { turned_down.push(role.chord()) }
    }
  }

  routes = shortest_routes(from, to, first_stop: shortest(from, to)[0].to.key)
  expect shortest(from, to, turned_down).map(pivot => (pivot.from.chord(), pivot.to.key))
    == (routes.first_where(pivots => pivots.all(((chord, _)) => not turned_down.has(chord)))
      else routes[0])
}
