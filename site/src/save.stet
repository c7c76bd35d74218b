// The song as the browser keeps it. Fields are only ever added, with no new version number, so that
// a tab that still has an older page open can read it too. old_saves.stet has the upgrades.
import format { Flat }
import json { Json }
import ./bench { Bench }
import ./harmony { Role }
import ./old_saves
import ./pot_names { Spelling }
import ./song { Bar, Song }
import ./trip { Trip }

// This page always saves `has_flats`.
pub data SavedBar { role: Role, bench: Bench, has_flats: Bool? = none }
pub SavedBar is Json

pub data SavedSong {
  bars: List<SavedBar> = [],
  bench: Bench = Song {}.bench,
  trip: Trip? = none,
  spelling: Spelling = Spelling {},
  // Whether minor keys had a V on the page that saved it.
  has_dominants: Bool = false,
}

pub SavedSong is Json

fn SavedSong.of(song: Song) -> SavedSong {
  claim result.song() == song

  bars =
    song.bars.map(bar => SavedBar { role: bar.role, bench: bar.bench, has_flats: bar.has_flats })
  SavedSong {
    bars,
    bench: song.bench,
    trip: song.trip,
    spelling: song.spelling,
    has_dominants: true,
  }
}

pub fn SavedBar.bar(self, spelling: Spelling) -> Bar {
  has_flats = @has_flats else return old_saves.bar_from_before_write_as(self, spelling)
  Bar { role: @role, bench: @bench, has_flats }
}

pub fn SavedSong.song(self) -> Song {
  claim result.bars.size == @bars.size and result.bench.home == @bench.home
  claim result.spelling == @spelling

  if not @has_dominants { return old_saves.song_from_before_dominants(self) }
  Song { bars: @bars.map(it => it.bar(@spelling)), bench: @bench, trip: @trip, spelling: @spelling }
}

// The cleared song is in the same save as the empty chart, so neither is written without the other.
pub data Save { song: Flat<SavedSong> = Flat(SavedSong {}), cleared: SavedSong? = none }
pub Save is Json

pub fn Save.of(song: Song, cleared: Song? = none) -> Save {
  claim result.current_song() == song
  claim if song.bars.is_empty() { result.cleared_song() == cleared }

  // Once the chart has chords, only this tab's Undo can lead back to the offer. So the cleared song
  // needn't take up room, or be written out again with each chord.
  Save {
    song: Flat(SavedSong.of(song)),
    cleared: if song.bars.is_empty() { cleared.map(SavedSong.of) } else { none },
  }
}

pub fn Save.current_song(self) -> Song { @song.value.song() }

pub fn Save.cleared_song(self) -> Song? { @cleared.map(it => it.song()) }
