// What the page sounds and shows at each chord, when it plays a piece by itself.
import ./bench { Bench }
import ./chart { entries_of, passages }
import ./harmony { Chord, Key }
import ./pot_names { PotNames }
import ./song { Bar, Song }

pub type Piece = whole_song | route

pub data Performance {
  piece: Piece,
  // The song as it stands at this chord, for the pots, the bench and the route to show.
  scene: Song,
  names: PotNames,
  // Where this chord is in the chart. Those of a route aren't there.
  position: Int? = none,
}

// A performance that's about to begin.
pub fn Performance.new(piece: Piece, song: Song) -> Performance {
  Performance { piece, scene: song, names: song.names() }
}

// Moves on by one chord, and returns that chord, or none at the end of the piece.
pub fn Performance.advance(edit self, song: Song) -> Chord? {
  match @piece {
    :route => @scene.play(try @scene.cue()?.role.chord())
    :whole_song => {
      next = if @position is some(last) { last + 1 } else { 0 }
      if next == song.bars.size { return none }
      staging = staging_at(song, next)
      @scene = Song { ..song, bars: song.bars[..=next], bench: staging.bench }
      @names = staging.names
      @position = next
    }
  }

  @scene.bench.held?.chord()
}

data Staging { bench: Bench, names: PotNames }

// The bench, and the names of the pots, while a chord of the chart sounds.
fn staging_at(song: Song, position: Int) -> Staging {
  require 0 <= position < song.bars.size

  // A pivot hovers between the two keys of its mark, in that order, and has its roles in them. Any
  // other chord shows the bench that it left.
  claim every passage in passages(song.bars, song.bench.home) {
    every entry in passage.entries {
      if entry.position == position {
        if entry.next_role is some(next) {
          result.bench.pots() == (passage.heading.key(), next.key)
            and result.bench.held == entry.role
            and result.bench.is_open()
        } else {
          result.bench == song.bars[position].bench
        }
      }
    }
  }

  // The chord's key has the chart's name.
  claim result.names.written(song.bars[position].key()) == song.bars[position].written_key()

  // So has the key that a pivot leads into. After the last chord, that's the key that she's in,
  // under the name that she'd play on in.
  spec following =
    song.bars.get(position + 1)?.written_key() else song.spelling.written(song.bench.home)
  claim every entry in entries_of(passages(song.bars, song.bench.home)) {
    if entry.position == position and entry.next_role is some(next) {
      result.names.written(next.key) == following
    }
  }

  bar = song.bars[position]
  next = song.bars.get(position + 1)?.written_key() else song.spelling.written(song.bench.home)
  var bench = bar.bench, names = song.names()
  if chart.next_role(bar, next.key()) is not none {
    bench = pivot_bench(bar, next.key())
    names.spelling.adopt(next)
    names.apart = next
  }

  names.spelling.adopt(bar.written_key())
  Staging { bench, names }
}

fn pivot_bench(pivot: Bar, to: Key) -> Bench {
  open = Bench { home: pivot.key(), neighbor: to, held: pivot.role }

  // A route's pivot takes her across at once.
  if pivot.bench.home == to { open.cross(to, pivot.role) } else { open }
}
