import ./harmony { Chord, Degree, Key, all_keys }
import ./spelling { numeral }

// The route as it was before minor keys had a V: two hours at a time, through the signatures'
// chords. It gives each pivot, and the key that it leads to.
pub fn route_before_dominants(from: Key, to: Key) -> List<(Chord, Key)> {
  if from == to { return [] }
  hours = from.hours_to(to)
  next = if hours.abs() <= 2 {
    to
  } else {
    from.turned(if hours > 0 { 2 } else { 10 })
  }

  degrees: [Degree; 4] = if next.mode == :major { [1, 3, 5, 2] } else { [3, 5, 2, 4] }
  chord = degrees
      .map(degree => next.role(degree).chord())
      .first_where(chord => chord.pitches().all(pitch => from.has_note(pitch)))
    else panic("near keys share a chord")
  [(chord, next)] + route_before_dominants(next, to)
}

// The triads that two keys share, in the order that README.md gives.
fn shared_triads(from: Key, to: Key) -> List<Chord> {
  order = if to.mode == :major { "ii IV vi iii I V vii°" } else { "iv VI III v i VII ii° V" }
  order.words()
    .list()
    .map(it => to.roles().first_where(role => numeral(role) == it) else panic("there's no {it}"))
    .map(role => role.chord())
    .filter(chord => from.has(chord))
}

// Every route in the fewest changes, in the order that they're offered, given where the first
// stops.
pub fn shortest_routes(from: Key, to: Key, first_stop: Key) -> List<List<(Chord, Key)>> {
  var routes: List<List<(Chord, Key)>> = shared_triads(from, to).map(chord => [(chord, to)])
  if not routes.is_empty() { return routes }

  // Each sort is stable, so the last one counts for most.
  stops = all_keys
    .sorted_by(stop => -from.hours_to(stop))
    .sorted_by(stop => stop.mode != from.mode)
    .sorted_by(stop => from.hours_to(stop).abs())
    .sorted_by(stop => from.hours_to(stop).abs() + stop.hours_to(to).abs())
    .sorted_by(stop => stop != first_stop)
  for stop in stops {
    for first in shared_triads(from, stop) {
      for second in shared_triads(stop, to) { routes.push([(first, stop), (second, to)]) }
    }
  }

  routes
}
