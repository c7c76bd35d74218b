// The chords that have been played, the key that they've led to, and the route being followed.
import ./bench { Bench }
import ./harmony { Chord, Key, Role, has_all_notes, is_minor_dominant }
import ./pot_names { PotNames, Spelling }
import ./route { Step }
import ./spelling { WrittenKey }
import ./trip { Trip }

pub const recent_count = 8

// A chord that was played, and the bench as it left it. Playback shows that bench, unless the chart
// marks the chord as a pivot. `has_flats` says which name of its key it's written under.
pub data Bar { role: Role, bench: Bench, has_flats: Bool }

pub fn Bar.new(role: Role, bench: Bench, spelling: Spelling) -> Bar {
  Bar { role, bench, has_flats: spelling.written(bench.key_of(role)).has_flats() }
}

// A pivot is written under the key that it leaves, and a visitor under the one that it interrupts.
pub fn Bar.key(self) -> Key { @bench.key_of(@role) }

pub fn Bar.written_key(self) -> WrittenKey { WrittenKey.of(@key(), @has_flats) }

pub data Song {
  bars: List<Bar> = [],
  bench: Bench = Bench(Key { hour: 0, mode: :major }),
  trip: Trip? = none,
  // The names of the pots, and of the chords that are played from now on.
  spelling: Spelling = Spelling {},
}

pub fn Song.names(self) -> PotNames { PotNames { spelling: @spelling } }

// The step of the route that's to be played next.
pub fn Song.cue(self) -> Step? {
  claim if @trip is none { result is none }

  // It's the first that's left, it's in her key, and there's none only once she has arrived.
  claim if @is_on_course() and @trip is some(trip) {
    result == route.steps(trip.from, trip.to, trip.turned_down)[trip.done..].first()
      and @bench.home == (result?.role.key else trip.to)
  }

  trip = try @trip
  trip.steps().get(trip.done)
}

pub fn Song.is_cue(self, chord: Chord) -> Bool {
  // The chord that the route shows always counts.
  claim if @cue()?.role.chord() == chord { result }

  @cue() is some(step) and step.accepts(chord)
}

// The chord of the next step, if that's a pivot.
pub fn Song.next_pivot(self) -> Chord? {
  claim result == if @cue()?.next_role is none { none } else { @cue()?.role.chord() }

  step = try @cue()
  if step.next_role is none { none } else { step.role.chord() }
}

pub fn Song.destination(self) -> Key? {
  // It's the trip's end, until the last chord of the cadence has been played.
  claim result
    == if @trip is some(trip)
        and trip.done < route.steps(trip.from, trip.to, trip.turned_down).size {
          some(trip.to)
        } else {
          none
        }

  if @cue() is none { none } else { @trip?.to }
}

// The route has got as far as the key that the song is in, none of its pivots has been turned down,
// and any chord in hand is the last one that was played. Everything that changes a song keeps this
// true.
pub fn Song.is_on_course(self) -> Bool {
  if @bench.held is some(held) and @bars.last()?.role.chord() != held.chord() { return false }
  trip = @trip else return true
  trip.has_reached(@bench.home) and trip.avoids_turned_down()
}

pub type SongOnCourse = Song where it.is_on_course()

claim Song {}.is_on_course()

// No step of the route, played or still to come, pivots on a chord that she has turned down.
pub proof fn turned_down_chords_stay_out(song: Song) {
  require song.is_on_course()
  claim if song.trip is some(trip) {
    every step in trip.steps() {
      step.next_role is none or not trip.turned_down.has(step.role.chord())
    }
  }
}

// A saved song may have been edited by hand, or have followed another version's routes.
pub fn Song.resumed(self) -> SongOnCourse {
  claim if @is_on_course() { result == self }
  claim result.bars == @bars and result.spelling == @spelling and result.bench.home == @bench.home
  claim if @destination() != @bench.home { result.destination() == @destination() }
  claim never panics

  if @is_on_course() { return self }
  var mended = Song { ..self, bench: Bench(@bench.home), trip: none }
  if @destination() is some(to) { mended.head_for(to) }

  // allow(slow-guard): a route has at most four steps.
  mended
}

pub fn Song.play(edit self, chord: Chord) {
  spec before = old self
  claim if before.is_on_course() { @is_on_course() }
  claim @spelling == before.spelling
  claim never panics

  // The song gains this chord, with the bench as it left it, and keeps all those before it.
  claim @bars.last() is some(bar) and bar.role.chord() == chord and @bars == old @bars + [bar]
  claim @bars.last()?.bench == @bench and @bars.last()?.role == @bench.held

  // It's written under the name that its key has now.
  claim @bars.last() is some(bar) and bar.written_key() == @spelling.written(bar.key())

  // The chart files a chord by the key that it's heard in. That's the key that she was in, if it
  // fits, and otherwise any that it takes her into.
  claim if before.is_on_course() {
    if has_all_notes(before.bench.home, chord) {
      @bench.held?.key == before.bench.home
    } else if @bench.home != before.bench.home {
      @bench.held?.key == @bench.home
    }
  }

  // A chord that counts moves her on by one step. Any other is heard by ear, and keeps her
  // destination. It keeps her place too, unless it changes the key, and then the route starts
  // there.
  claim if before.is_on_course() and before.cue() is some(step) and before.trip is some(trip) {
    if step.accepts(chord) {
      @bench.home == step.key_after() and @trip == Trip { ..trip, done: trip.done + 1 }
    } else if @bench.home == before.bench.home {
      @trip == trip
    } else {
      @trip?.from == @bench.home and @destination() == trip.to and @is_afresh()
    }
  }

  // After a minor key's V or V7, the bench shows the major key of the same tonic, unless the route
  // has a key change still to come.
  claim if before.is_on_course()
      and before.cue()?.next_role is none
      and is_minor_dominant(@bench.home, chord) {
    @bench.neighbor == @bench.home.parallel()
  }

  claim if before.cue() is none { @trip is none }
  claim if not before.is_cue(chord) { @bench.home == before.bench.after(chord).home }

  // She never lands in a key that she hasn't been led into, by this chord or the one before it.
  claim if before.is_on_course() and @bench.home != before.bench.home {
    has_all_notes(@bench.home, chord) and any bar in @bars[max(0, @bars.size - 2)..] {
      has_all_notes(before.bench.home, bar.role.chord())
        and has_all_notes(@bench.home, bar.role.chord())
    }
  }

  if @cue() is some(step) and step.accepts(chord) { @follow(step, chord) } else { @wander(chord) }
  @bars.push(Bar(@bench.held else panic("a chord was just played"), @bench, @spelling))
}

fn Song.follow(edit self, step: Step, chord: Chord) {
  proved require @cue() == step and step.accepts(chord)
  spec before = old self
  claim @bars == before.bars and @spelling == before.spelling
  claim @bench.held?.chord() == chord
  claim if before.trip is some(trip) and trip.has_reached(before.bench.home) {
    @bench.home == step.key_after()
      and @bench.held?.key == before.bench.home
      and @trip == Trip { ..trip, done: trip.done + 1 }
      and @trip?.has_reached(@bench.home) == true
      and has_all_notes(before.bench.home, chord)
      and has_all_notes(@bench.home, chord)
  }

  held = step.role.key.role_of(chord) else panic("a chord that counts fits the step's key")
  @bench.held = held
  if step.next_role is some(next) {
    @bench = @bench.cross(next.key, held)
  } else if held.is_raised {
    @bench = @bench.after(chord)
  }

  if edit @trip is some(trip) { trip.done += 1 }
}

// Plays a chord that isn't on the route. If that changes the key, the route starts over from there.
fn Song.wander(edit self, chord: Chord) {
  spec before = old self
  claim @bars == before.bars and @spelling == before.spelling
  claim @bench == before.bench.after(chord, next_key: before.cue()?.next_role?.key)
  claim if before.cue() is none {
    @trip is none
  } else if @bench.home == before.bench.home {
    @trip == before.trip
  } else {
    @trip is some(trip)
      and trip.from == @bench.home
      and trip.turned_down.is_empty()
      and trip.has_reached(@bench.home)
      and @destination() == before.destination()
  }

  old_home = @bench.home
  @bench = @bench.after(chord, next_key: @cue()?.next_role?.key)
  to = @destination() else {
    @trip = none
    return
  }

  if @bench.home == old_home { return }
  @trip = Trip { from: @bench.home, to }

  // The chord that led into the destination may also be the start of its cadence.
  if @bench.home == to and @is_cue(chord) { @trip = Trip { from: to, to, done: 1 } }
}

// A change that plays nothing leaves the chords and the spelling alone, and stays on course.
spec fn Song.keeps_to(self, before: Song) -> Bool {
  @bars == before.bars
    and @spelling == before.spelling
    and if before.is_on_course() { @is_on_course() }
}

// Nothing is turned down.
spec fn Song.is_afresh(self) -> Bool {
  if @trip is some(trip) { trip.turned_down.is_empty() }
}

// Heading for the key that the song is already in just ends the trip.
pub fn Song.head_for(edit self, to: Key) {
  claim @keeps_to(old self) and @bench.home == old @bench.home
  claim @destination()
    == if to != @bench.home or old @destination() == to { some(to) } else { none }
  claim if old @destination() == to { @trip == old @trip } else { @is_afresh() }

  if @destination() == to { return }
  from = @bench.home
  first = route.shortest(from, to).first() else {
    @end_trip()
    return
  }

  @trip = Trip { from, to }
  @bench = Bench { home: from, neighbor: first.to.key }
}

// Finds another route that's as short, without the next pivot. It does nothing if there's none, or
// if another tab has changed the song so that `chord` isn't the next pivot any more.
pub fn Song.turn_down(edit self, chord: Chord) {
  spec before = old self
  claim @keeps_to(before) and @bench.home == before.bench.home
  claim @destination() == before.destination()
  claim never panics

  // The chord joins those that are turned down, unless that leaves no route from where she is.
  claim if before.is_on_course() {
    if before.next_pivot() == chord
        and before.trip is some(trip)
        and route.has_route(@bench.home, trip.to, trip.turned_down + [chord]) {
      @trip == Trip { ..trip, turned_down: trip.turned_down + [chord] }
    } else {
      self == before
    }
  }

  // The bench then offers the new pivot.
  claim if before.is_on_course() and self != before {
    @bench.held is none and @bench.neighbor == @cue()?.next_role?.key
  }

  // The steps that she has played stay as they were.
  claim if before.is_on_course() and before.trip is some(was) and @trip is some(now) {
    now.steps()[..now.done] == was.steps()[..was.done]
  }

  if @next_pivot() != chord { return }
  var trip = @trip else panic("a pivot is a step of a trip")
  spec was = trip
  trip.turned_down.push(chord)
  proof if before.is_on_course() and trip.done == 1 {
    route.the_first_pivot_stays(trip.from, trip.to, was.turned_down, chord, trip.turned_down)
  }

  if not trip.avoids_turned_down() { return }

  // After the first pivot, another route may only be had by stopping in a key that she isn't in.
  if not trip.has_reached(@bench.home) { return }

  @bench = Bench { home: @bench.home, neighbor: trip.pivots()[trip.done].to.key }
  @trip = trip
}

pub fn Song.end_trip(edit self) {
  claim @keeps_to(old self) and @bench.home == old @bench.home and @trip is none

  @trip = none

  // With no chord in hand, the neighbor was only there as the route's first stop.
  if @bench.held is none { @bench = Bench(@bench.home) }
}

// Changes key with no chord in between, and keeps the destination.
pub fn Song.jump_to(edit self, home: Key) {
  claim @keeps_to(old self) and @bench.home == home
  claim if old @destination() != home { @destination() == old @destination() }
  claim if home == old @bench.home { @trip == old @trip } else { @is_afresh() }

  if home == @bench.home { return }
  to = @destination() else home
  @bench = Bench(home)
  @trip = none
  @head_for(to)
}

// Puts another key that the held chord fits on the bench.
pub fn Song.compare_with(edit self, neighbor: Key) {
  claim @keeps_to(old self) and @bench.home == old @bench.home and @trip == old @trip
  claim if old @bench.held is some(held)
      and has_all_notes(neighbor, held.chord())
      and neighbor != @bench.home {
    @bench.neighbor == neighbor and @bench.held?.chord() == held.chord()
  }

  chord = @bench.held?.chord() else return
  there = neighbor.role_of(chord) else return
  home = @bench.home
  if neighbor != home {
    @bench = Bench { home, neighbor, held: home.role_of(chord) else there }
  }
}

pub fn Song.clear(edit self) {
  claim @bars.is_empty() and @is_on_course()
  claim @bench.home == old @bench.home and @spelling == old @spelling

  self = Song { bench: Bench(@bench.home), spelling: @spelling }
}

pub fn Song.recent_chords(self) -> List<Chord> {
  // They're the last eight, or all that there are, in the order that they were played.
  claim result.size == min(@bars.size, 8)
  claim every back in 1..=result.size {
    result[result.size - back] == @bars[@bars.size - back].role.chord()
  }

  @bars[max(0, @bars.size - recent_count)..].map(bar => bar.role.chord())
}
