// Finds the route from one key to another with the fewest key changes. `shortest` gives its pivots,
// and `steps` the chords to play. With two changes, the key in between is the route's stop.
import ./harmony { Chord, Degree, Key, Mode, Role, all_keys, has_all_notes }

// One key change. `from` and `to` are the same chord, in the old key and in the new one.
pub data Pivot { from: Role, to: Role }

fn hours_apart(a: Key, b: Key) -> Int { a.hours_to(b).abs() }

// A minor key's V is also a chord of the keys that are three to five hours clockwise from it.
fn lends_dominant(lender: Key, other: Key) -> Bool {
  lender.mode == :minor and 3 <= lender.hours_to(other) <= 5
}

// Any other shared chord reaches two hours round the circle at most.
fn are_linked(a: Key, b: Key) -> Bool {
  hours_apart(a, b) <= 2 or lends_dominant(a, b) or lends_dominant(b, a)
}

pub fn fewest_changes(from: Key, to: Key) -> Int {
  claim 0 <= result <= 2

  if from == to { 0 } else if are_linked(from, to) { 1 } else { 2 }
}

// It avoids the chords that were turned down if it can, but never by taking more key changes.
pub fn shortest(from: Key, to: Key, turned_down: [Chord] = []) -> List<Pivot> {
  claim leads(result, from, to)
  claim result.size == fewest_changes(from, to)
  claim every i, pivot in result {
    pivot.from.chord() == pivot.to.chord()
      and pivot.from.chord().seventh is none
      and pivot.to.key == (result.get(i + 1)?.from.key else to)
      and fewest_changes(pivot.from.key, to) == result.size - i
  }

  claim has_route(from, to, turned_down)
    == every pivot in result { not turned_down.has(pivot.from.chord()) }
  claim if has_route(from, to, turned_down) { result == shortest_without(from, to, turned_down) }
  claim never panics

  proof there_is_a_route(from, to)
  if shortest_without(from, to, turned_down) is some(pivots) { return pivots }
  usual = shortest_without(from, to, []) else panic("linked keys share a triad")
  prove every pivot in usual {
    turned_down.has(pivot.from.chord()) or can_pivot(pivot.from.key, pivot.to.key, turned_down)
  }

  usual
}

// The best of the shortest routes that have none of these chords as a pivot.
fn shortest_without(from: Key, to: Key, turned_down: [Chord]) -> List<Pivot>? {
  claim (result is not none) == has_route(from, to, turned_down)
  claim if result is some(pivots) {
    pivots.size == fewest_changes(from, to)
      and (if pivots.size == 1 { pivots[0] == pivot_between(from, to, turned_down) })
      and if pivots.size == 2 {
        stop_between(from, to, turned_down) is some(stop)
          and pivots[0] == pivot_between(from, stop, turned_down)
          and pivots[1] == pivot_between(stop, to, turned_down)
      }
  }

  if from == to { return [] }
  if are_linked(from, to) { return [try pivot_between(from, to, turned_down)] }
  stop = try stop_between(from, to, turned_down)
  [try pivot_between(from, stop, turned_down), try pivot_between(stop, to, turned_down)]
}

fn stop_between(from: Key, to: Key, turned_down: [Chord]) -> Key? {
  require not are_linked(from, to)

  usual = usual_stop(from, to)
  if can_stop_in(usual, from, to, turned_down) { return usual }
  other_stops(from, to).first_where(stop => can_stop_in(stop, from, to, turned_down))
}

fn can_stop_in(stop: Key, from: Key, to: Key, turned_down: [Chord]) -> Bool {
  claim result == (can_pivot(from, stop, turned_down) and can_pivot(stop, to, turned_down))

  best_shared_role(from, stop, turned_down) is not none
    and best_shared_role(stop, to, turned_down) is not none
}

// The key that a route of two changes stops in, until its chords are turned down.
fn usual_stop(from: Key, to: Key) -> Key {
  require not are_linked(from, to)
  claim are_linked(from, result) and are_linked(result, to)

  // Beyond four hours, the stop is the first minor key round the circle that's linked to both.
  match from.hours_to(to) {
    3 | 4 => from.turned(2)
    -3 | -4 => from.turned(10)
    5 => Key { ..from, mode: :minor }
    6 => Key { ..from.turned(1), mode: :minor }
    else => Key { ..from.turned(9), mode: :minor }
  }
}

// Every key, in the order that they're tried as a stop after the usual one.
fn other_stops(from: Key, to: Key) -> List<Key> {
  claim every key: Key { result.has(key) }

  all_keys.sorted_by(
    stop => (
      hours_apart(from, stop) + hours_apart(stop, to),
      hours_apart(from, stop),
      stop.mode != from.mode,
      from.hours_to(stop) < 0,
    )
  )
}

fn pivot_between(from: Key, to: Key, turned_down: [Chord]) -> Pivot? {
  claim (result is not none) == can_pivot(from, to, turned_down)
  claim if result is some(pivot) {
    pivot.from.key == from
      and pivot.to.key == to
      and pivot.from.chord() == pivot.to.chord()
      and pivot.from.chord().seventh is none
      and not turned_down.has(pivot.from.chord())
      and pivot.to == best_shared_role(from, to, turned_down)
      and pivot.from == from.role_of(pivot.to.chord())
  }

  claim if result is not none { are_linked(from, to) }

  new_role = try best_shared_role(from, to, turned_down)
  proof keys_that_share_are_linked(from, to, new_role.chord())
  Pivot { from: from.role_of(new_role.chord()) else panic("both keys have it"), to: new_role }
}

// The best of the new key's triads that the old key has too, and that hasn't been turned down.
fn best_shared_role(from: Key, to: Key, turned_down: [Chord]) -> Role? {
  claim (result is not none) == can_pivot(from, to, turned_down)
  claim result == pivot_roles(to)
    .first_where(role => has_all_notes(from, role.chord()) and not turned_down.has(role.chord()))

  prove every chord: Chord {
    if chord.seventh is none and to.role_of(chord) is some(role) { pivot_roles(to).has(role) }
  }

  pivot_roles(to).first_where(role => from.has(role.chord()) and not turned_down.has(role.chord()))
}

// The best pivot is one that leads on to the new key's cadence, as ii and IV do in a major key.
// The cadence's own chords come late.
fn pivot_roles(key: Key) -> List<Role> {
  claim every role: Role {
    result.has(role) == (role.key == key and not role.has_seventh)
  }

  degrees: [Degree; 7] = if key.mode == :major {
    [1, 3, 5, 2, 0, 4, 6]
  } else {
    [3, 5, 2, 4, 0, 6, 1]
  }

  var roles = degrees.map(degree => key.role(degree))
  if key.mode == :minor { roles.push(key.dominant()) }
  roles
}

// One chord to play. `next_role` is the same chord in the next key, if this step changes key.
pub data Step { role: Role, next_role: Role? = none }

// Whether a chord counts for this step.
pub fn Step.accepts(self, chord: Chord) -> Bool {
  // It's the step's triad or a seventh on that, and it fits the step's key, or both of a pivot's.
  claim result
    == (chord.root == @role.chord().root
      and chord.quality == @role.chord().quality
      and has_all_notes(@role.key, chord)
      and has_all_notes(@key_after(), chord))

  chord.triad() == @role.chord().triad()
    and @role.key.has(chord)
    and (@next_role else @role).key.has(chord)
}

pub fn count_pivots(walk: [Step]) -> Int { walk.count(step => step.next_role is not none) }

// The pivots, and then a cadence, without which the ear wouldn't know that it had arrived.
// That's V7 I in a major key, and V7 i in a minor one.
pub fn steps(from: Key, to: Key, turned_down: [Chord] = []) -> List<Step> {
  spec changes = fewest_changes(from, to)
  claim walks(result, from, to)
  claim count_pivots(result) == changes and result.size == changes + 2

  // Each step but the last two is one change nearer, so what's left is a shortest route too.
  claim every i in 0..result.size {
    fewest_changes(result[i].role.key, to) == max(0, changes - i)
      and (result[i].next_role is not none) == (i < changes)
  }

  // They're the pivots that the wheel draws.
  claim every i, pivot in shortest(from, to, turned_down) {
    result[i].role == pivot.from and result[i].next_role == pivot.to
  }

  // The cadence is the dominant seventh a fifth above the tonic, and then the tonic's triad.
  spec fifth = (to.tonic() + 7) % 12
  claim result[changes].role.chord() == Chord { root: fifth, quality: :major, seventh: :minor }
  claim result[changes + 1].role.chord()
    == Chord { root: to.tonic(), quality: if to.mode == :major { :major } else { :minor } }

  var chords =
    shortest(from, to, turned_down).map(pivot => Step { role: pivot.from, next_role: pivot.to })
  chords.push(Step { role: to.dominant(has_seventh: true) })
  chords.push(Step { role: to.role(0) })
  chords
}

// The rest of this file is never run. It has the claims' definitions, and then the lemmas.

// Whether two keys share a triad that hasn't been turned down.
pub spec fn can_pivot(from: Key, to: Key, turned_down: [Chord]) -> Bool {
  opaque

  any chord: Chord {
    chord.seventh is none
      and has_all_notes(from, chord)
      and has_all_notes(to, chord)
      and not turned_down.has(chord)
  }
}

// Whether such triads lead from one key to the other in the fewest changes.
pub spec fn has_route(from: Key, to: Key, turned_down: [Chord]) -> Bool {
  match fewest_changes(from, to) {
    0 => true
    1 => can_pivot(from, to, turned_down)
    else => any stop: Key {
      can_pivot(from, stop, turned_down) and can_pivot(stop, to, turned_down)
    }
  }
}

// Each pivot leaves the key that the one before it reached, by a chord that both of its keys have.
spec fn leads(pivots: [Pivot], from: Key, to: Key) -> Bool {
  first = pivots.first() else return from == to
  first.from.key == from
    and first.from.chord() == first.to.chord()
    and leads(pivots[1..], first.to.key, to)
}

// The key that the song is in once this step has been played.
pub spec fn Step.key_after(self) -> Key { (@next_role else @role).key }

spec fn Step.changes_key(self) -> Bool { @key_after() != @role.key }

// Each step is played in the key that the one before it reached, and all the notes of its chord
// belong both to that key and to the one that it leaves the song in.
pub spec fn walks(walk: [Step], from: Key, to: Key) -> Bool {
  (walk.first()?.role.key else to) == from and every i in 0..walk.size {
    walk[i].key_after() == (walk.get(i + 1)?.role.key else to)
      and has_all_notes(walk[i].role.key, walk[i].role.chord())
      and has_all_notes(walk[i].key_after(), walk[i].role.chord())
  }
}

proof fn keys_that_share_are_linked(a: Key, b: Key, chord: Chord) {
  require has_all_notes(a, chord) and has_all_notes(b, chord)
  claim are_linked(a, b)
}

proof fn linked_keys_share_a_triad(from: Key, to: Key) {
  require are_linked(from, to)
  claim can_pivot(from, to, [])

  prove [to.role(2), to.role(1), to.role(3), to.role(4), from.dominant(), to.dominant()].any(
    role => has_all_notes(from, role.chord()) and has_all_notes(to, role.chord())
  )
}

proof fn there_is_a_route(from: Key, to: Key) {
  claim has_route(from, to, [])

  if are_linked(from, to) {
    linked_keys_share_a_triad(from, to)
  } else {
    linked_keys_share_a_triad(from, usual_stop(from, to))
    linked_keys_share_a_triad(usual_stop(from, to), to)
  }
}

// Turning down the second pivot leaves the first alone, so long as a triad is left to take its
// place.
pub proof fn the_first_pivot_stays(
  from: Key,
  to: Key,
  before: [Chord],
  chord: Chord,
  after: [Chord],
) {
  require fewest_changes(from, to) == 2 and has_route(from, to, before)
  require has_all_notes(to, chord) and after == before + [chord]

  spec first = shortest(from, to, before)[0]
  claim if can_pivot(first.to.key, to, after) {
    has_route(from, to, after) and shortest(from, to, after)[0] == first
  }

  if has_all_notes(from, chord) { keys_that_share_are_linked(from, to, chord) }
  prove every stop: Key {
    can_pivot(from, stop, after) == can_pivot(from, stop, before)
  }

  prove every stop: Key {
    if can_pivot(stop, to, after) { can_pivot(stop, to, before) }
  }

  prove best_shared_role(from, first.to.key, after) == best_shared_role(from, first.to.key, before)
  prove pivot_between(from, first.to.key, after) == first
  if can_pivot(first.to.key, to, after) {
    prove stop_between(from, to, after) == stop_between(from, to, before)
  }
}

// No chords that she could play get there in fewer key changes than the route says that it takes.
pub proof fn no_walk_is_shorter(other: [Step], from: Key, to: Key, turned_down: [Chord]) {
  require walks(other, from, to)
  claim count_pivots(steps(from, to, turned_down)) <= other.count(step => step.changes_key())

  if other.first() is some(first) {
    keys_that_share_are_linked(from, first.key_after(), first.role.chord())
    no_walk_is_shorter(other[1..], first.key_after(), to, turned_down)
  }
}
