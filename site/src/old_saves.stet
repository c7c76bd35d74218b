// Upgrades what older pages saved. There are three kinds, oldest first, and each also lacks what
// the later kinds lack.
//
// - Before "Write as", a chord had no `has_flats`.
// - Before minor keys had a dominant, or there were sevenths, a song had no `has_dominants`.
// - Before "Not this chord", a trip had no `turned_down`. Its default, no chords, is all it needs.
import ./bench { Bench }
import ./harmony { Key, Role, has_all_notes, is_minor_dominant }
import ./pot_names { Spelling }
import ./route
import ./save { SavedBar, SavedSong }
import ./song { Bar, Song }
import ./trip { Trip }

// Those pages wrote the whole chart under the names that the pots had.
pub fn bar_from_before_write_as(saved: SavedBar, spelling: Spelling) -> Bar {
  Bar(saved.role, saved.bench, spelling)
}

// Those pages misheard a minor key's V, and some of their routes were longer for lack of it.
pub fn song_from_before_dominants(saved: SavedSong) -> Song {
  bars = saved.bars.map(it => reheard_bar(it).bar(saved.spelling))
  var song = Song { bars, bench: saved.bench, spelling: saved.spelling }
  if saved.trip is some(trip) { resume_on_todays_route(edit song, trip) }
  song.bench = reheard_bench(song.bench, song.cue()?.next_role?.key)
  song
}

// They took V for a visitor, and gave it a role in some other key.
fn was_misheard(role: Role, home: Key) -> Bool {
  home.mode == :minor and role.chord() == home.dominant().chord()
}

fn reheard_bar(saved: SavedBar) -> SavedBar {
  if not was_misheard(saved.role, saved.bench.home) { return saved }
  SavedBar { ..saved, role: saved.bench.home.dominant(), bench: reheard_bench(saved.bench) }
}

fn reheard_bench(bench: Bench, next_key: Key? = none) -> Bench {
  held = bench.held else return bench
  if was_misheard(held, bench.home) { bench.after(held.chord(), next_key) } else { bench }
}

// Their routes went round the circle two hours at a time.
fn changes_before_dominants(trip: Trip) -> Int {
  if trip.from == trip.to { 0 } else { max(1, (trip.from.hours_to(trip.to).abs() + 1) / 2) }
}

// If today's route is shorter, the steps that were done are another route's. So it starts again
// from where she is, and keeps her place in the cadence.
fn resume_on_todays_route(edit song: Song, trip: Trip) {
  (changes, to) = (changes_before_dominants(trip), trip.to)
  if changes == route.fewest_changes(trip.from, to) {
    song.trip = trip
  } else if trip.done >= changes {
    song.trip = Trip { from: to, to, done: trip.done - changes }
  } else if song.bench.held is none {
    // The bench is offering the first pivot, so it has to show the new first stop.
    song.head_for(to)
  } else {
    song.trip = Trip { from: song.bench.home, to }
  }
}

// The key that they wrote a chord under, when only a signature's notes made a chord fit.
spec fn key_before_dominants(saved: SavedBar) -> Key {
  signature = Key { ..saved.bench.home, mode: :major }
  if has_all_notes(signature, saved.role.chord()) { saved.role.key } else { saved.bench.home }
}

pub proof fn a_song_opens_as_it_was_written(saved: SavedSong) {
  spec opened = saved.song()

  // It has its chords, in the same passages and under the same names.
  claim every i, was in saved.bars {
    bar = opened.bars[i]
    bar.role.chord() == was.role.chord()
      and bar.has_flats == (was.has_flats else saved.spelling.written(bar.key()).has_flats())
      and if not saved.has_dominants and not was.role.has_seventh {
        bar.key() == key_before_dominants(was)
      }
  }

  // Only a minor key's V is heard anew.
  claim every i, was in saved.bars {
    if not is_minor_dominant(was.bench.home, was.role.chord()) {
      opened.bars[i].role == was.role and opened.bars[i].bench == was.bench
    }
  }

  // A route that she was following has the same destination.
  claim if not saved.has_dominants
      and saved.trip is some(trip)
      and trip.done < changes_before_dominants(trip) + 2
      and trip.to != saved.bench.home {
    opened.destination() == trip.to
  }
}
