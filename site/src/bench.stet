// The two keys that are in play, and how a chord leads from one into the other.
import json { Json }
import ./harmony { Chord, Key, Role, all_keys, has_all_notes, is_minor_dominant }

pub data Bench {
  home: Key,
  neighbor: Key,
  // Whether the neighbor is the key that the song has just left.
  has_crossed: Bool = false,
  // The chord that was just played, in the key that it was heard in.
  held: Role? = none,
}

pub Bench is Json

pub fn Bench.new(home: Key) -> Bench { Bench { home, neighbor: home.turned(1) } }

// The song always travels from left to right.
pub fn Bench.pots(self) -> (Key, Key) {
  if @has_crossed { (@neighbor, @home) } else { (@home, @neighbor) }
}

// The way to the neighbor is open while the held chord fits both keys.
pub fn Bench.is_open(self) -> Bool {
  claim result
    == (@held is some(held)
      and has_all_notes(@home, held.chord())
      and has_all_notes(@neighbor, held.chord()))

  @held is some(held) and @home.has(held.chord()) and @neighbor.has(held.chord())
}

// The triads, or else the sevenths, that would take the song through an open way.
pub fn Bench.ways_through(self, has_seventh: Bool = false) -> List<Role> {
  claim every role in result {
    role.key == @neighbor and @after(role.chord()).home == @neighbor
  }

  claim every role in @neighbor.roles(has_seventh) {
    if @after(role.chord()).home != @home { result.has(role) }
  }

  if not @is_open() { return [] }
  @neighbor.roles(has_seventh).filter(role => not @home.has(role.chord()))
}

pub fn all_roles(chord: Chord) -> List<Role> {
  claim every role in result { role.chord() == chord }
  claim every key: Key {
    if key.role_of(chord) is some(role) { result.has(role) }
  }

  all_keys.filter_map(key => key.role_of(chord))
}

// The chord's role in the best key to show beside home. A relative key comes last, since it has no
// new chords to offer, and the present neighbor stays if it can, so that the bench is calm.
fn Bench.role_elsewhere(self, chord: Chord, next_key: Key?) -> Role {
  claim result.chord() == chord and result.key != @home
  claim never panics

  // A chord fits a major key and its relative, and they can't both be home.
  spec other = harmony.key_with(chord, if @home.mode == :major { :minor } else { :major })
  prove other.role_of(chord) is some(role) and all_roles(chord).has(role)
  all_roles(chord)
      .filter(role => role.key != @home)
      .min_by(
        role => (
          next_key != role.key,
          role.key.hour == @home.hour,
          role.key != @neighbor,
          role.key.mode != @home.mode,
          @home.hours_to(role.key).abs(),
        )
      )
    else panic("every chord fits at least two keys")
}

// The role that a chord would be heard in if it were played now.
pub fn Bench.hear(self, chord: Chord) -> Role {
  @home.role_of(chord) else @neighbor.role_of(chord) else @role_elsewhere(chord, none)
}

// The key that a chord on the bench is written in. That's the one that it was heard in, unless it's
// a visitor, which is written in the key that it visits.
pub fn Bench.key_of(self, heard: Role) -> Key {
  if @home.has(heard.chord()) { heard.key } else { @home }
}

pub fn Bench.cross(self, to: Key, held: Role) -> Bench {
  Bench { home: to, neighbor: @home, has_crossed: true, held }
}

// The bench after one of home's own chords.
fn Bench.stay(self, held: Role, next_key: Key?) -> Bench {
  chord = held.chord()
  leads_on = next_key is some(next) and next != @home and next.has(chord)
  neighbor = if held.is_raised and not leads_on {
    @home.parallel()
  } else {
    @role_elsewhere(chord, next_key).key
  }

  Bench { home: @home, neighbor, has_crossed: @has_crossed and neighbor == @neighbor, held }
}

// `next_key` is where a route would go from here.
pub fn Bench.after(self, chord: Chord, next_key: Key? = none) -> Bench {
  claim result.held?.chord() == chord

  // The key changes only after a chord that both keys have, and on one that only the new key has.
  claim if result.home != @home {
    @held is some(pivot)
      and has_all_notes(@home, pivot.chord())
      and has_all_notes(result.home, pivot.chord())
      and has_all_notes(result.home, chord)
      and not has_all_notes(@home, chord)
  }

  claim result.home == @home or result.home == @neighbor

  // Such a chord does take the song through an open way.
  claim if @is_open() and has_all_notes(@neighbor, chord) and not has_all_notes(@home, chord) {
    result.home == @neighbor
  }

  // A chord of the key hovers between two pots that it fits.
  claim result.neighbor != result.home
  claim if has_all_notes(@home, chord) {
    has_all_notes(result.neighbor, chord) and result.is_open() and result.held?.key == @home
  }

  // After a minor key's V or V7, the other pot is the major key of the same tonic, unless the route
  // leads on through that chord.
  claim if is_minor_dominant(result.home, chord) {
    result.neighbor
      == if result.home == @home
          and next_key is some(next)
          and next != @home
          and has_all_notes(next, chord) {
            next
          } else {
            result.home.parallel()
          }
  }

  held = @hear(chord)
  if @home.has(chord) { return @stay(held, next_key) }
  if not @is_open() or not @neighbor.has(chord) {
    return Bench { home: @home, neighbor: held.key, held }
  }

  crossed = @cross(@neighbor, held)
  if held.is_raised { crossed.stay(held, none) } else { crossed }
}
