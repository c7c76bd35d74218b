// The song as the browser keeps it. Fields are only ever added, with no new version number, so that
// a tab that still has an earlier page open can read it too.
import json { Json }
import ./bench { Bench }
import ./harmony { Role }
import ./song { Bar, Song, Trip }
import ./spelling { Spelling }

// Earlier pages saved no `has_flats`, and wrote the whole chart in the song's spelling.
pub data SavedBar { role: Role, bench: Bench, has_flats: Bool? = none }
pub SavedBar is Json

pub data Save {
  bars: List<SavedBar> = [],
  bench: Bench = Song {}.bench,
  trip: Trip? = none,
  spelling: Spelling = Spelling {},
}

pub Save is Json

pub fn Save.of(song: Song) -> Save {
  claim result.song() == song

  bars =
    song.bars.map(bar => SavedBar { role: bar.role, bench: bar.bench, has_flats: bar.has_flats })
  Save { bars, bench: song.bench, trip: song.trip, spelling: song.spelling }
}

fn SavedBar.bar(self, names: Spelling) -> Bar {
  has_flats = @has_flats else return Bar(@role, @bench, names)
  Bar { role: @role, bench: @bench, has_flats }
}

pub fn Save.song(self) -> Song {
  // An earlier page's song opens written as that page wrote it.
  claim result.bars.size == @bars.size
  claim every i, saved in @bars {
    bar = result.bars[i]
    bar.role == saved.role
      and bar.bench == saved.bench
      and if saved.has_flats is none { bar.written_key() == @spelling.written(bar.key()) }
  }

  Song { bars: @bars.map(it => it.bar(@spelling)), bench: @bench, trip: @trip, spelling: @spelling }
}
