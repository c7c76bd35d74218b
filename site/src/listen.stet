import icons { Icon }
import ./studio { Piece }

// A button that has the page play a piece, and stops it again.
pub view ListenButton(piece: Piece, label: Str, disabled: Bool) {
  live is_playing = studio.performing == piece

  <button class="small listen" disabled={disabled} on.click={studio.start_or_stop(piece)}>
    <Icon name={if @is_playing { icons.square } else { icons.play }}/>
    if @is_playing { "Stop" } else { {label} }
  </button>
}
