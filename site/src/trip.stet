// How far she has got along a route.
import json { Json }
import ./harmony { Chord, Key }
import ./route { Pivot, Step }

// A route, of which `done` steps have been played. `turned_down` has the chords that she doesn't
// want as its pivots.
pub data Trip { from: Key, to: Key, done: Size = 0, turned_down: List<Chord> = [] }
pub Trip is Json

pub fn Trip.pivots(self) -> List<Pivot> { route.shortest(@from, @to, @turned_down) }

pub fn Trip.steps(self) -> List<Step> { route.steps(@from, @to, @turned_down) }

pub fn Trip.avoids_turned_down(self) -> Bool {
  @turned_down.is_empty() or @pivots().all(pivot => not @turned_down.has(pivot.from.chord()))
}

// Whether the steps that have been played lead to this key.
pub fn Trip.has_reached(self, key: Key) -> Bool {
  // What's left then leads from there to the end through shared chords, in the fewest changes.
  claim if result {
    rest = @steps()[@done..]
    route.walks(rest, key, @to) and route.count_pivots(rest) == route.fewest_changes(key, @to)
  }

  claim if @done == 0 { result == (key == @from) }

  steps = @steps()
  @done <= steps.size and (steps.get(@done)?.role.key else @to) == key
}
