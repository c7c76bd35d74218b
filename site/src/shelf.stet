// The song so far, and the buttons that act on it.
import icons { Icon }
import ./chart { Passage }
import ./listen { ListenButton }
import ./playback
import ./studio

// It's a port so that a test can be a browser that refuses.
pub port Copier {
  write(text: Str) within forever -> copied | refused
}

pub data BrowserCopier {}

pub BrowserCopier is Copier {
  fn write(self, text: Str) -> Copier.write {
    if await Clipboard.write(text) { :copied } else { :refused }
  }
}

var notice = ""

action show_notice(text: Text) {
  restart if running

  @notice = text
  await sleep(5s)
  @notice = ""
}

action copy_chart() {
  skip if running

  text = chart.as_text(studio.current.bars, studio.current.bench.home)
  if await Copier.write(text) is :copied {
    show_notice("Copied the chord chart.")
  } else {
    show_notice("This browser wouldn’t copy it.")
  }
}

pub view Shelf() {
  live bars = studio.current.bars
  live passages = chart.passages(@bars, studio.current.bench.home)

  task show_newest_chord {
    restart on @bars.size, playback.piece

    await next_draw()
    Window.scroll("song", 1_000_000, 0)
  }

  <section class="shelf" aria-label="Your song">
    <div id="song" class="song" tabindex="0" role="group" aria-label="Chord chart">
      if studio.can_bring_back {
        <button class="small" on.click={studio.bring_back()}>
          <Icon name={icons.archive_restore}/>
          "Bring back the cleared song"
        </button>
      } else if @bars.is_empty() {
        <p>"The chords that you play are written down here."</p>
      }
      for i, passage in @passages key i { <PassageRow passage={passage}/> }
    </div>
    <div class="tools">
      <p class="notice" role="status">{@notice}</p>
      <ListenButton piece={:whole_song} label="Hear the song" disabled={@bars.is_empty()}/>
      <button class="ghost small" disabled={not studio.can_undo} on.click={studio.undo()}>
        <Icon name={icons.undo_2}/>
        "Undo"
      </button>
      <button class="ghost small" disabled={not studio.can_redo} on.click={studio.redo()}>
        <Icon name={icons.redo_2}/>
        "Redo"
      </button>
      <button class="ghost small" disabled={@bars.is_empty()} on.click={copy_chart()}>
        <Icon name={icons.clipboard_copy}/>
        "Copy"
      </button>
      <button class="ghost small" disabled={@bars.is_empty()} on.click={studio.clear()}>
        <Icon name={icons.eraser}/>
        "Clear"
      </button>
    </div>
  </section>
}

view PassageRow(passage: Passage) {
  <div class="passage">
    <div class="heading">
      <h2>{passage.heading.name()}</h2>
      if passage.heading.other_name() is some(other) {
        <button class="link" on.click={studio.rewrite(passage.entries[0].position, other)}>
          "Write as {other.name()}"
        </button>
      }
    </div>
    <ol>
      for entry in passage.entries {
        <li
          id="chord-{entry.position}"
          class.turning={entry.next_role is not none}
          aria-current={playback.position == entry.position}
        >
          <b>{passage.chord_name(entry)}</b>
          <small>{passage.analysis(entry)}</small>
        </li>
      }
    </ol>
  </div>
}
