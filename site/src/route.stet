// Finds the way from one key to another with the fewest key changes.
import ./harmony { Chord, Degree, Key, Mode, Role, has_all_notes }

// One key change. `from` and `to` are the same chord, in the old key and in the new one.
pub data Pivot { from: Role, to: Role }

fn hours_apart(a: Key, b: Key) -> Int { a.hours_to(b).abs() }

// A minor key's V is also a chord of the keys that are three to five hours clockwise from it.
fn lends_dominant(lender: Key, other: Key) -> Bool {
  lender.mode == :minor and 3 <= lender.hours_to(other) <= 5
}

// Any other shared chord reaches two hours round the circle at most.
fn are_linked(a: Key, b: Key) -> Bool {
  hours_apart(a, b) <= 2 or lends_dominant(a, b) or lends_dominant(b, a)
}

pub fn fewest_changes(from: Key, to: Key) -> Int {
  claim 0 <= result <= 2

  if from == to { 0 } else if are_linked(from, to) { 1 } else { 2 }
}

fn next_key(from: Key, to: Key) -> Key {
  require from != to
  claim are_linked(from, result)
  claim fewest_changes(result, to) == fewest_changes(from, to) - 1

  if are_linked(from, to) { return to }

  // Beyond four hours, the stop is the first minor key on the way that's linked to both.
  match from.hours_to(to) {
    3 | 4 => from.turned(2)
    -3 | -4 => from.turned(10)
    5 => Key { ..from, mode: :minor }
    6 => Key { ..from.turned(1), mode: :minor }
    else => Key { ..from.turned(9), mode: :minor }
  }
}

// The best pivot is one that leads on to the new key's cadence, as ii and IV do in a major key.
fn pivot_degrees(mode: Mode) -> [Degree; 4] {
  if mode == :major { [1, 3, 5, 2] } else { [3, 5, 2, 4] }
}

spec fn fits(from: Key, to: Key, degree: Degree) -> Bool {
  has_all_notes(from, to.role(degree).chord())
}

fn pivot_between(from: Key, to: Key) -> Pivot {
  require are_linked(from, to)
  claim result.from.key == from and result.to.key == to
  claim result.from.chord() == result.to.chord()
  claim result.from.chord().seventh is none
  claim never panics

  if hours_apart(from, to) > 2 {
    chord = (if lends_dominant(from, to) { from } else { to }).dominant().chord()
    (some(old_role), some(new_role)) = (from.role_of(chord), to.role_of(chord)) else {
      panic("both keys have the V that links them")
    }

    return Pivot { from: old_role, to: new_role }
  }

  degrees = pivot_degrees(to.mode)
  prove fits(from, to, degrees[0]) or fits(from, to, degrees[3])
  for degree in degrees {
    new_role = to.role(degree)
    if from.role_of(new_role.chord()) is some(old_role) {
      return Pivot { from: old_role, to: new_role }
    }
  }

  panic("keys within two hours of each other share a chord")
}

// Each pivot leaves the key that the one before it reached, by a chord that both of its keys have.
spec fn leads(pivots: [Pivot], from: Key, to: Key) -> Bool {
  first = pivots.first() else return from == to
  first.from.key == from
    and first.from.chord() == first.to.chord()
    and leads(pivots[1..], first.to.key, to)
}

pub fn shortest(from: Key, to: Key) -> List<Pivot> {
  claim leads(result, from, to)
  claim result.size == fewest_changes(from, to)
  claim every i, pivot in result {
    pivot.from.chord() == pivot.to.chord()
      and pivot.from.chord().seventh is none
      and pivot.to.key == (result.get(i + 1)?.from.key else to)
      and fewest_changes(pivot.from.key, to) == result.size - i
  }

  decreases fewest_changes(from, to)

  if from == to { return [] }
  next = next_key(from, to)
  [pivot_between(from, next)] + shortest(next, to)
}

proof fn keys_that_share_are_linked(a: Key, b: Key, chord: Chord) {
  require has_all_notes(a, chord) and has_all_notes(b, chord)
  claim are_linked(a, b)
}

proof fn needs_fewest_changes(pivots: [Pivot], from: Key, to: Key) {
  require leads(pivots, from, to)
  claim pivots.size >= fewest_changes(from, to)

  if pivots.first() is some(first) {
    // One pivot can only follow one link, so it can't save more than one change.
    keys_that_share_are_linked(from, first.to.key, first.to.chord())
    needs_fewest_changes(pivots[1..], first.to.key, to)
  }
}

// No way through shared chords has fewer key changes than the one that's suggested.
pub proof fn nothing_is_shorter(other: [Pivot], from: Key, to: Key) {
  require leads(other, from, to)
  claim shortest(from, to).size <= other.size

  needs_fewest_changes(other, from, to)
}

// One chord to play. `next_role` is the same chord in the next key, if this step changes key.
pub data Step { role: Role, next_role: Role? = none }

// The key that the song is in once this step has been played.
pub spec fn Step.key_after(self) -> Key { (@next_role else @role).key }

spec fn Step.changes_key(self) -> Bool { @key_after() != @role.key }

// Whether a chord counts for this step.
pub fn Step.accepts(self, chord: Chord) -> Bool {
  // It's the step's triad or a seventh on that, and it fits the step's key, or both of a pivot's.
  claim result
    == (chord.root == @role.chord().root
      and chord.quality == @role.chord().quality
      and has_all_notes(@role.key, chord)
      and has_all_notes(@key_after(), chord))

  chord.triad() == @role.chord().triad()
    and @role.key.has(chord)
    and (@next_role else @role).key.has(chord)
}

pub fn count_pivots(way: [Step]) -> Int { way.count(step => step.next_role is not none) }

// Each step is played in the key that the one before it reached, and all the notes of its chord
// belong both to that key and to the one that it leaves the song in.
pub spec fn walks(way: [Step], from: Key, to: Key) -> Bool {
  (way.first()?.role.key else to) == from and every i in 0..way.size {
    way[i].key_after() == (way.get(i + 1)?.role.key else to)
      and has_all_notes(way[i].role.key, way[i].role.chord())
      and has_all_notes(way[i].key_after(), way[i].role.chord())
  }
}

// The pivots, and then a cadence, without which the ear wouldn't know that it had arrived.
// That's V7 I in a major key, and V7 i in a minor one.
pub fn steps(from: Key, to: Key) -> List<Step> {
  spec changes = fewest_changes(from, to)
  claim walks(result, from, to)
  claim count_pivots(result) == changes and result.size == changes + 2

  // Each step but the last two is one change nearer, so what's left is a shortest route too.
  claim every i in 0..result.size {
    fewest_changes(result[i].role.key, to) == max(0, changes - i)
      and (result[i].next_role is not none) == (i < changes)
  }

  // They're the pivots that the wheel draws.
  claim every i, pivot in shortest(from, to) {
    result[i].role == pivot.from and result[i].next_role == pivot.to
  }

  // The cadence is the dominant seventh a fifth above the tonic, and then the tonic's triad.
  spec fifth = (to.tonic() + 7) % 12
  claim result[changes].role.chord() == Chord { root: fifth, quality: :major, seventh: :minor }
  claim result[changes + 1].role.chord()
    == Chord { root: to.tonic(), quality: if to.mode == :major { :major } else { :minor } }

  var chords = shortest(from, to).map(pivot => Step { role: pivot.from, next_role: pivot.to })
  chords.push(Step { role: to.dominant(has_seventh: true) })
  chords.push(Step { role: to.role(0) })
  chords
}

// No chords that she could play get there in fewer key changes than the route says that it takes.
pub proof fn no_walk_is_shorter(other: [Step], from: Key, to: Key) {
  require walks(other, from, to)
  claim count_pivots(steps(from, to)) <= other.count(step => step.changes_key())

  if other.first() is some(first) {
    keys_that_share_are_linked(from, first.key_after(), first.role.chord())
    no_walk_is_shorter(other[1..], first.key_after(), to)
  }
}
