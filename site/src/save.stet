// The song as the browser keeps it. Fields are only ever added, with no new version number, so that
// a tab that still has an earlier page open can read it too.
import format { Flat }
import json { Json }
import ./bench { Bench }
import ./harmony { Role }
import ./song { Bar, Song, Trip }
import ./spelling { Spelling }

// Earlier pages saved no `has_flats`, and wrote the whole chart in the song's spelling.
pub data SavedBar { role: Role, bench: Bench, has_flats: Bool? = none }
pub SavedBar is Json

pub data SavedSong {
  bars: List<SavedBar> = [],
  bench: Bench = Song {}.bench,
  trip: Trip? = none,
  spelling: Spelling = Spelling {},
}

pub SavedSong is Json

fn SavedSong.of(song: Song) -> SavedSong {
  claim result.song() == song

  bars =
    song.bars.map(bar => SavedBar { role: bar.role, bench: bar.bench, has_flats: bar.has_flats })
  SavedSong { bars, bench: song.bench, trip: song.trip, spelling: song.spelling }
}

fn SavedBar.bar(self, names: Spelling) -> Bar {
  has_flats = @has_flats else return Bar(@role, @bench, names)
  Bar { role: @role, bench: @bench, has_flats }
}

fn SavedSong.song(self) -> Song {
  // An earlier page's song opens written as that page wrote it.
  claim result.bars.size == @bars.size
  claim every i, saved in @bars {
    bar = result.bars[i]
    bar.role == saved.role
      and bar.bench == saved.bench
      and if saved.has_flats is none { bar.written_key() == @spelling.written(bar.key()) }
  }

  Song { bars: @bars.map(it => it.bar(@spelling)), bench: @bench, trip: @trip, spelling: @spelling }
}

// The cleared song is in the same save as the empty chart, so neither is written without the other.
pub data Save { song: Flat<SavedSong> = Flat(SavedSong {}), cleared: SavedSong? = none }
pub Save is Json

pub fn Save.of(song: Song, cleared: Song? = none) -> Save {
  claim result.current_song() == song
  claim if song.bars.is_empty() { result.cleared_song() == cleared }

  // Once the chart has chords, only this tab's Undo can lead back to the offer. So the cleared song
  // needn't take up room, or be written out again with each chord.
  Save {
    song: Flat(SavedSong.of(song)),
    cleared: if song.bars.is_empty() { cleared.map(SavedSong.of) } else { none },
  }
}

pub fn Save.current_song(self) -> Song { @song.value.song() }

pub fn Save.cleared_song(self) -> Song? { @cleared.map(it => it.song()) }
