import icons { Icon }
import widgets/dialog
import widgets/shortcuts
import ./keyboard
import ./song { recent_count }

pub view Help() {
  var is_open = false

  <button
    class="ghost icon help"
    aria-label="How it works"
    data-tip="How it works"
    on.click={@is_open = true}
  >
    <Icon name={icons.info}/>
  </button>
  if @is_open {
    <dialog.Dialog aria-label="About the pots" on.close={@is_open = false}>
      <h2 tabindex="-1" autofocus>"How it works"</h2>
      <p>
        "Each pot is a key, broken into its seven chords. Your last {recent_count} chords join every pot "
        "that has all three of their notes. Minor keys use the natural minor scale."
      </p>
      <p>
        "A shard that fits two pots is a " <em>"pivot chord"</em>
        ". Play one, and then a shard that only the other pot has, and your song has changed key."
      </p>
      <p>
        "To go further, choose a pot on the wheel. Play the lit shards in order, with as many of "
        "the key’s other chords in between as you like. The last two make the new key feel like home."
      </p>
      <p>"The number row of your keyboard plays the nearby shards, from left to right."</p>
      <shortcuts.Sheet commands={keyboard.controls}/>
      <button class="primary" on.click={@is_open = false}>"Back to the pots"</button>
    </dialog.Dialog>
  }
}
