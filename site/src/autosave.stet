// Holds the draft, and keeps it in step with the browser's save, which all her tabs share.
import storage
import ./draft { Draft }
import ./playback
import ./save { Save }

// Only the :unsent area outlasts a browser's crash. The first pages kept the song in :local, and
// that one stands in until the first save.
live local_save = storage.slot("song", Save {})

live saved_song =
  storage.slot("song", @local_save.value, area: :unsent, on.outside_change: follow_other_tab())

// This is a copy of what's saved, so that the page still works where nothing can be saved.
pub var open_draft = draft_of(@saved_song.value)

fn draft_of(found: Save) -> Draft { Draft(found.current_song(), found.cleared_song()) }

// Edits the draft, and saves its song if that has changed.
pub fn update(edit_draft: fn(edit Draft)) {
  // A save replaces the whole song, so first take in any of another tab's that this one missed.
  @saved_song.read_again()
  before = @open_draft.song()
  edit_draft(edit @open_draft)
  after = @open_draft.song()
  if after != before {
    @saved_song.set(Save.of(after, cleared: @open_draft.last_cleared))
  }
}

// The song stays as it's shown, so there's nothing to read or save.
pub fn finish_step() { @open_draft.finish_step() }

// The new draft has nothing to undo, so this tab can't take back the other's work.
fn follow_other_tab() {
  playback.stop()
  @open_draft = draft_of(@saved_song.value)
}
