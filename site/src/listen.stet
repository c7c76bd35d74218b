import icons { Icon }
import ./performance { Piece }
import ./playback
import ./studio

// A button that has the page play a piece, and stops it again.
pub view ListenButton(piece: Piece, label: Str, disabled: Bool) {
  live is_playing = playback.piece == piece

  <button
    class="small listen"
    disabled={disabled}
    on.click={playback.start_or_stop(piece, studio.current)}
  >
    <Icon name={if @is_playing { icons.square } else { icons.play }}/>
    if @is_playing { "Stop" } else { {label} }
  </button>
}
