// "Write as", which puts a passage of the chart under its key's other name.
import ./harmony { Key }
import ./song { Bar, Song }
import ./spelling { WrittenKey }

// Whether two chords, and all those between them, are written under the same name.
spec fn share_passage(bars: [Bar], one: Int, other: Int) -> Bool {
  every i in min(one, other)..=max(one, other) { bars[i].written_key() == bars[one].written_key() }
}

// Writes the passage that has the chord at `position` under a name of its key. Another tab may have
// changed the song since the offer was drawn, so it does nothing if that chord isn't in that key.
pub fn rewrite(edit song: Song, position: Int, name: WrittenKey) {
  spec before = old song
  spec applies = before.bars.get(position)?.key() == name.key()
  claim if before.is_on_course() { song.is_on_course() }
  claim song.bench == before.bench
    and song.trip == before.trip
    and song.bars.size == before.bars.size

  // No chord changes its sound or its key, and those of the other passages keep their names.
  claim every i, bar in before.bars {
    song.bars[i].role == bar.role
      and song.bars[i].bench == bar.bench
      and song.bars[i].written_key()
        == if applies and share_passage(before.bars, position, i) {
          name
        } else {
          bar.written_key()
        }
  }

  // The pot takes the name just if it's the last passage, and she's still in its key.
  claim if applies
      and share_passage(before.bars, position, before.bars.size - 1)
      and song.bench.home == name.key() {
    every key: Key {
      song.spelling.written(key).signature
        == if key.hour == song.bench.home.hour {
          name.signature
        } else {
          before.spelling.written(key).signature
        }
    }
  } else {
    song.spelling == before.spelling
  }

  heading = song.bars.get(position)?.written_key() else return
  if heading.key() != name.key() { return }
  var start = position, end = position + 1
  while start > 0 and song.bars[start - 1].written_key() == heading { start -= 1 }
  while end < song.bars.size and song.bars[end].written_key() == heading { end += 1 }
  prove every i in 0..song.bars.size { share_passage(song.bars, position, i) == (start <= i < end) }
  for i in start..end { song.bars[i].has_flats = name.has_flats() }
  if end == song.bars.size and song.bench.home == name.key() { song.spelling.adopt(name) }
}
