// Finds the way from one key to another with the fewest key changes.
import ./harmony { Chord, Degree, Key, Mode, Role, all_keys, has_all_notes }

// One key change. `from` and `to` are the same chord, in the old key and in the new one.
pub data Pivot { from: Role, to: Role }

fn hours_apart(a: Key, b: Key) -> Int { a.hours_to(b).abs() }

// A minor key's V is also a chord of the keys that are three to five hours clockwise from it.
fn lends_dominant(lender: Key, other: Key) -> Bool {
  lender.mode == :minor and 3 <= lender.hours_to(other) <= 5
}

// Any other shared chord reaches two hours round the circle at most.
fn are_linked(a: Key, b: Key) -> Bool {
  hours_apart(a, b) <= 2 or lends_dominant(a, b) or lends_dominant(b, a)
}

pub fn fewest_changes(from: Key, to: Key) -> Int {
  claim 0 <= result <= 2

  if from == to { 0 } else if are_linked(from, to) { 1 } else { 2 }
}

// The key that a route of two changes stops in, until its chords are turned down.
fn usual_stop(from: Key, to: Key) -> Key {
  require not are_linked(from, to)
  claim are_linked(from, result) and are_linked(result, to)

  // Beyond four hours, the stop is the first minor key on the way that's linked to both.
  match from.hours_to(to) {
    3 | 4 => from.turned(2)
    -3 | -4 => from.turned(10)
    5 => Key { ..from, mode: :minor }
    6 => Key { ..from.turned(1), mode: :minor }
    else => Key { ..from.turned(9), mode: :minor }
  }
}

// The best pivot is one that leads on to the new key's cadence, as ii and IV do in a major key.
// The cadence's own chords come late.
fn pivot_degrees(mode: Mode) -> [Degree; 7] {
  if mode == :major { [1, 3, 5, 2, 0, 4, 6] } else { [3, 5, 2, 4, 0, 6, 1] }
}

fn pivot_on(new_role: Role, from: Key, turned_down: [Chord]) -> Pivot? {
  if turned_down.has(new_role.chord()) { return none }
  Pivot { from: try from.role_of(new_role.chord()), to: new_role }
}

// The best triad that two keys share, of those that haven't been turned down.
fn pivot_between(from: Key, to: Key, turned_down: [Chord]) -> Pivot? {
  for degree in pivot_degrees(to.mode) {
    if pivot_on(to.role(degree), from, turned_down) is some(pivot) { return pivot }
  }

  pivot_on(to.dominant(), from, turned_down)
}

fn way_through(stop: Key, from: Key, to: Key, turned_down: [Chord]) -> List<Pivot>? {
  [try pivot_between(from, stop, turned_down), try pivot_between(stop, to, turned_down)]
}

// The best of the shortest ways that have none of these chords as a pivot.
fn way_without(from: Key, to: Key, turned_down: [Chord]) -> List<Pivot>? {
  if from == to { return [] }
  if are_linked(from, to) { return [try pivot_between(from, to, turned_down)] }
  if way_through(usual_stop(from, to), from, to, turned_down) is some(way) { return way }

  stop = try all_keys
    .filter(stop => way_through(stop, from, to, turned_down) is not none)
    .min_by(
      stop => (
        hours_apart(from, stop) + hours_apart(stop, to),
        hours_apart(from, stop),
        stop.mode != from.mode,
        from.hours_to(stop) < 0,
      )
    )
  way_through(stop, from, to, turned_down)
}

// Each pivot leaves the key that the one before it reached, by a chord that both of its keys have.
spec fn leads(pivots: [Pivot], from: Key, to: Key) -> Bool {
  first = pivots.first() else return from == to
  first.from.key == from
    and first.from.chord() == first.to.chord()
    and leads(pivots[1..], first.to.key, to)
}

// It avoids the chords that were turned down if it can, but never by taking more key changes.
pub fn shortest(from: Key, to: Key, turned_down: [Chord] = []) -> List<Pivot> {
  claim leads(result, from, to)
  claim result.size == fewest_changes(from, to)
  claim every i, pivot in result {
    pivot.from.chord() == pivot.to.chord()
      and pivot.from.chord().seventh is none
      and pivot.to.key == (result.get(i + 1)?.from.key else to)
      and fewest_changes(pivot.from.key, to) == result.size - i
  }

  way_without(from, to, turned_down)
    else way_without(from, to, [])
    else panic("linked keys share a triad")
}

proof fn keys_that_share_are_linked(a: Key, b: Key, chord: Chord) {
  require has_all_notes(a, chord) and has_all_notes(b, chord)
  claim are_linked(a, b)
}

proof fn needs_fewest_changes(pivots: [Pivot], from: Key, to: Key) {
  require leads(pivots, from, to)
  claim pivots.size >= fewest_changes(from, to)

  if pivots.first() is some(first) {
    // One pivot can only follow one link, so it can't save more than one change.
    keys_that_share_are_linked(from, first.to.key, first.to.chord())
    needs_fewest_changes(pivots[1..], first.to.key, to)
  }
}

// No way through shared chords has fewer key changes than the one that's suggested.
pub proof fn nothing_is_shorter(other: [Pivot], from: Key, to: Key, turned_down: [Chord]) {
  require leads(other, from, to)
  claim shortest(from, to, turned_down).size <= other.size

  needs_fewest_changes(other, from, to)
}

// One chord to play. `next_role` is the same chord in the next key, if this step changes key.
pub data Step { role: Role, next_role: Role? = none }

// The key that the song is in once this step has been played.
pub spec fn Step.key_after(self) -> Key { (@next_role else @role).key }

spec fn Step.changes_key(self) -> Bool { @key_after() != @role.key }

// Whether a chord counts for this step.
pub fn Step.accepts(self, chord: Chord) -> Bool {
  // It's the step's triad or a seventh on that, and it fits the step's key, or both of a pivot's.
  claim result
    == (chord.root == @role.chord().root
      and chord.quality == @role.chord().quality
      and has_all_notes(@role.key, chord)
      and has_all_notes(@key_after(), chord))

  chord.triad() == @role.chord().triad()
    and @role.key.has(chord)
    and (@next_role else @role).key.has(chord)
}

pub fn count_pivots(way: [Step]) -> Int { way.count(step => step.next_role is not none) }

// Each step is played in the key that the one before it reached, and all the notes of its chord
// belong both to that key and to the one that it leaves the song in.
pub spec fn walks(way: [Step], from: Key, to: Key) -> Bool {
  (way.first()?.role.key else to) == from and every i in 0..way.size {
    way[i].key_after() == (way.get(i + 1)?.role.key else to)
      and has_all_notes(way[i].role.key, way[i].role.chord())
      and has_all_notes(way[i].key_after(), way[i].role.chord())
  }
}

// The pivots, and then a cadence, without which the ear wouldn't know that it had arrived.
// That's V7 I in a major key, and V7 i in a minor one.
pub fn steps(from: Key, to: Key, turned_down: [Chord] = []) -> List<Step> {
  spec changes = fewest_changes(from, to)
  claim walks(result, from, to)
  claim count_pivots(result) == changes and result.size == changes + 2

  // Each step but the last two is one change nearer, so what's left is a shortest route too.
  claim every i in 0..result.size {
    fewest_changes(result[i].role.key, to) == max(0, changes - i)
      and (result[i].next_role is not none) == (i < changes)
  }

  // They're the pivots that the wheel draws.
  claim every i, pivot in shortest(from, to, turned_down) {
    result[i].role == pivot.from and result[i].next_role == pivot.to
  }

  // The cadence is the dominant seventh a fifth above the tonic, and then the tonic's triad.
  spec fifth = (to.tonic() + 7) % 12
  claim result[changes].role.chord() == Chord { root: fifth, quality: :major, seventh: :minor }
  claim result[changes + 1].role.chord()
    == Chord { root: to.tonic(), quality: if to.mode == :major { :major } else { :minor } }

  var chords =
    shortest(from, to, turned_down).map(pivot => Step { role: pivot.from, next_role: pivot.to })
  chords.push(Step { role: to.dominant(has_seventh: true) })
  chords.push(Step { role: to.role(0) })
  chords
}

// No chords that she could play get there in fewer key changes than the route says that it takes.
pub proof fn no_walk_is_shorter(other: [Step], from: Key, to: Key, turned_down: [Chord]) {
  require walks(other, from, to)
  claim count_pivots(steps(from, to, turned_down)) <= other.count(step => step.changes_key())

  if other.first() is some(first) {
    keys_that_share_are_linked(from, first.key_after(), first.role.chord())
    no_walk_is_shorter(other[1..], first.key_after(), to, turned_down)
  }
}
