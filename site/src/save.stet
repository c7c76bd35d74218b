// The song as the browser keeps it. Fields are only ever added, with no new version number, so that
// a tab that still has an earlier page open can read it too.
import format { Flat }
import json { Json }
import ./bench { Bench }
import ./harmony { Key, Role, has_all_notes, is_minor_dominant }
import ./pot_names { Spelling }
import ./route
import ./song { Bar, Song }
import ./trip { Trip }

// Earlier pages saved no `has_flats`, and wrote the whole chart in the song's spelling.
pub data SavedBar { role: Role, bench: Bench, has_flats: Bool? = none }
pub SavedBar is Json

pub data SavedSong {
  bars: List<SavedBar> = [],
  bench: Bench = Song {}.bench,
  trip: Trip? = none,
  spelling: Spelling = Spelling {},
  // It's false in the saves of pages whose minor keys had no V.
  has_dominants: Bool = false,
}

pub SavedSong is Json

fn SavedSong.of(song: Song) -> SavedSong {
  claim result.song() == song

  bars =
    song.bars.map(bar => SavedBar { role: bar.role, bench: bar.bench, has_flats: bar.has_flats })
  SavedSong {
    bars,
    bench: song.bench,
    trip: song.trip,
    spelling: song.spelling,
    has_dominants: true,
  }
}

fn SavedBar.bar(self, names: Spelling) -> Bar {
  has_flats = @has_flats else return Bar(@role, @bench, names)
  Bar { role: @role, bench: @bench, has_flats }
}

// Earlier pages took a minor key's V for a visitor, and heard it in some other key.
fn was_misheard(role: Role, home: Key) -> Bool {
  home.mode == :minor and role.chord() == home.dominant().chord()
}

fn with_dominant(bench: Bench, next_key: Key? = none) -> Bench {
  held = bench.held else return bench
  if was_misheard(held, bench.home) { bench.after(held.chord(), next_key) } else { bench }
}

fn SavedBar.with_dominant(self) -> SavedBar {
  if not was_misheard(@role, @bench.home) { return self }
  SavedBar { ..self, role: @bench.home.dominant(), bench: with_dominant(@bench) }
}

// Earlier pages' routes went round the circle two hours at a time.
fn earlier_changes(trip: Trip) -> Int {
  if trip.from == trip.to { 0 } else { max(1, (trip.from.hours_to(trip.to).abs() + 1) / 2) }
}

// Takes up an earlier page's trip. If there's now a shorter route, the steps that were done are
// another route's, so it starts again from where she is, and keeps her place in the cadence.
fn go_on(edit song: Song, trip: Trip) {
  (changes, to) = (earlier_changes(trip), trip.to)
  if changes == route.fewest_changes(trip.from, to) {
    song.trip = trip
  } else if trip.done >= changes {
    song.trip = Trip { from: to, to, done: trip.done - changes }
  } else if song.bench.held is none {
    // The bench is offering the first pivot, so it has to show the new first stop.
    song.head_for(to)
  } else {
    song.trip = Trip { from: song.bench.home, to }
  }
}

// The key that an earlier page wrote a chord under, when only a signature's notes made a chord fit.
spec fn earlier_key(saved: SavedBar) -> Key {
  signature = Key { ..saved.bench.home, mode: :major }
  if has_all_notes(signature, saved.role.chord()) { saved.role.key } else { saved.bench.home }
}

fn SavedSong.song(self) -> Song {
  claim result.bars.size == @bars.size and result.bench.home == @bench.home
  claim result.spelling == @spelling

  // An earlier page's song opens with its chords, in the same passages and under the same names.
  claim every i, saved in @bars {
    bar = result.bars[i]
    bar.role.chord() == saved.role.chord()
      and bar.has_flats == (saved.has_flats else @spelling.written(bar.key()).has_flats())
      and if not @has_dominants and not saved.role.has_seventh { bar.key() == earlier_key(saved) }
  }

  // Only a minor key's V is heard anew.
  claim every i, saved in @bars {
    if not is_minor_dominant(saved.bench.home, saved.role.chord()) {
      result.bars[i].role == saved.role and result.bars[i].bench == saved.bench
    }
  }

  // Its route, if that was under way, has the same destination.
  claim if not @has_dominants
      and @trip is some(trip)
      and trip.done < earlier_changes(trip) + 2
      and trip.to != @bench.home {
    result.destination() == trip.to
  }

  if @has_dominants {
    bars = @bars.map(it => it.bar(@spelling))
    return Song { bars, bench: @bench, trip: @trip, spelling: @spelling }
  }

  bars = @bars.map(it => it.with_dominant().bar(@spelling))
  var song = Song { bars, bench: @bench, spelling: @spelling }
  if @trip is some(trip) { go_on(edit song, trip) }
  song.bench = with_dominant(song.bench, song.cue()?.next_role?.key)
  song
}

// The cleared song is in the same save as the empty chart, so neither is written without the other.
pub data Save { song: Flat<SavedSong> = Flat(SavedSong {}), cleared: SavedSong? = none }
pub Save is Json

pub fn Save.of(song: Song, cleared: Song? = none) -> Save {
  claim result.current_song() == song
  claim if song.bars.is_empty() { result.cleared_song() == cleared }

  // Once the chart has chords, only this tab's Undo can lead back to the offer. So the cleared song
  // needn't take up room, or be written out again with each chord.
  Save {
    song: Flat(SavedSong.of(song)),
    cleared: if song.bars.is_empty() { cleared.map(SavedSong.of) } else { none },
  }
}

pub fn Save.current_song(self) -> Song { @song.value.song() }

pub fn Save.cleared_song(self) -> Song? { @cleared.map(it => it.song()) }
