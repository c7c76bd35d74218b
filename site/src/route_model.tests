import ./harmony { Chord, Degree, Key }

// The route as it was before minor keys had a V: two hours at a time, through the signatures'
// chords.
// It gives each pivot, and the key that it leads to.
pub fn earlier_route(from: Key, to: Key) -> List<(Chord, Key)> {
  if from == to { return [] }
  hours = from.hours_to(to)
  next = if hours.abs() <= 2 {
    to
  } else {
    from.turned(if hours > 0 { 2 } else { 10 })
  }

  degrees: [Degree; 4] = if next.mode == :major { [1, 3, 5, 2] } else { [3, 5, 2, 4] }
  chord = degrees
      .map(degree => next.role(degree).chord())
      .first_where(chord => chord.pitches().all(pitch => from.has_note(pitch)))
    else panic("near keys share a chord")
  [(chord, next)] + earlier_route(next, to)
}
