// The song as the views see it, and the changes that they can ask for.
import ./autosave
import ./draft { Draft }
import ./harmony { Chord, Key }
import ./playback
import ./song { Song }
import ./sound
import ./spelling { WrittenKey }
import ./write_as

// The song that she plays on from, and its pots' names. Playback leaves these alone.
pub live current = autosave.open_draft.song()
pub live current_names = @current.names()

// These follow playback, and are otherwise the same.
pub live shown = playback.now?.scene else @current
pub live shown_names = playback.now?.names else @current_names
pub live recent = @shown.recent_chords()

// The song without any choice that she has yet to finish in a picker.
pub live settled = autosave.open_draft.settled

pub live can_undo = autosave.open_draft.can_undo()
pub live can_redo = autosave.open_draft.can_redo()
pub live can_bring_back = autosave.open_draft.can_bring_back()
pub live has_no_other_route = autosave.open_draft.has_no_other_route()

// Whether the tray and the keyboard play sevenths. It's no part of the song.
pub var plays_sevenths = false

pub fn switch_sevenths(is_on: Bool) { @plays_sevenths = is_on }

fn stop_playback_and_edit(edit_draft: fn(edit Draft)) {
  playback.stop()
  autosave.update(edit_draft)
}

pub fn change(make_change: fn(edit Song)) { stop_playback_and_edit(it => it.change(make_change)) }

pub fn try_out(make_change: fn(edit Song)) { stop_playback_and_edit(it => it.try_out(make_change)) }

pub fn finish_step() { autosave.finish_step() }

pub fn undo() { stop_playback_and_edit(it => it.undo()) }

pub fn redo() { stop_playback_and_edit(it => it.redo()) }

pub fn turn_down(chord: Chord) { stop_playback_and_edit(it => it.turn_down(chord)) }

pub fn bring_back() { stop_playback_and_edit(it => it.bring_back()) }

pub fn play(chord: Chord) {
  change(it => it.play(chord))
  sound.strike(chord)
}

pub fn compare_with(neighbor: Key) { change(it => it.compare_with(neighbor)) }

pub fn head_for(to: Key) { change(it => it.head_for(to)) }

pub fn end_trip() { change(it => it.end_trip()) }

pub fn rewrite(position: Int, name: WrittenKey) {
  change(it => write_as.rewrite(edit it, position, name))
}

pub fn clear() { change(it => it.clear()) }
