// Plays a performance in time. It never changes the song.
import ./performance { Performance, Piece }
import ./song { Song }
import ./sound

const bar_length = 1200ms

// The performance that's under way, at the chord that's sounding.
pub var now: Performance? = none

pub live piece = @now?.piece
pub live position = @now?.position

pub fn start_or_stop(chosen: Piece, song: Song) {
  if @piece == chosen { stop() } else { perform(chosen, song) }
}

pub fn stop() {
  perform.stop()
  @now = none
}

action perform(chosen: Piece, song: Song) {
  restart if running

  var next = Performance(chosen, song)
  while next.advance(song) is some(chord) {
    @now = next
    sound.strike(chord)
    await sleep(bar_length)
  }

  @now = none
}
