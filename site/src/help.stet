import icons { Icon }
import widgets/dialog
import widgets/shortcuts
import ./keyboard
import ./song { recent_count }

pub view Help() {
  var is_open = false

  <button
    class="ghost icon help"
    aria-label="How it works"
    data-tip="How it works"
    on.click={@is_open = true}
  >
    <Icon name={icons.info}/>
  </button>
  if @is_open {
    <dialog.Dialog aria-label="About the pots" on.close={@is_open = false}>
      <h2 tabindex="-1" autofocus>"How it works"</h2>
      <p>
        "Each pot is a key, broken into its seven chords. Your last {recent_count} chords join every pot "
        "that has all their notes. A minor key also raises its seventh note, for V and V7 alone, and "
        "they go in its pot’s handle."
      </p>
      <p>
        "Turn on Sevenths for chords of four notes. A seventh is its triad’s shard with a stud in it, "
        "and the two share a piece of the pot."
      </p>
      <p>
        "A shard that fits two pots is a " <em>"pivot chord"</em>
        ". Play one, and then a shard that only the other pot has, and your song has changed key."
      </p>
      <p>
        "To go further, choose a pot on the wheel. Play the lit shards in order, with as many of "
        "the key’s other chords in between as you like. A triad or its seventh will do for a step, "
        "if it fits the keys under it. The last two make the new key feel like home."
      </p>
      <p>
        "If a pivot doesn’t suit you, press “Not this chord” under it. The route then finds another way "
        "that’s as short, if there is one."
      </p>
      <p>
        "On your keyboard, 1 to 7 play the key’s own shards, and V a minor key’s V. The rest of the "
        "number row, and then [, ] and \\, play those that cross over."
      </p>
      <shortcuts.Sheet commands={keyboard.controls}/>
      <button class="primary" on.click={@is_open = false}>"Back to the pots"</button>
    </dialog.Dialog>
  }
}
