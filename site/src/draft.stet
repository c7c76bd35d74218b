// The song that she's working on, with its steps of Undo.
import extra/undo
import ./harmony { Chord }
import ./song { Song, SongOnCourse }

pub type Draft {
  // The song after the last finished step.
  pub readonly settled: SongOnCourse,
  // The song with a choice that she hasn't finished, if that makes a difference to it.
  trial: SongOnCourse? = none,
  history: undo.History<SongOnCourse>,
  pub readonly last_cleared: Song?,
  // Whether she has asked the settled song for another route, and there was none.
  is_at_dead_end: Bool = false,
}

pub fn Draft.new(song: Song, last_cleared: Song?) -> Draft {
  Draft { settled: song.resumed(), history: undo.History.new(max_steps: 200), last_cleared }
}

pub fn Draft.song(self) -> SongOnCourse { @trial else @settled }

pub fn Draft.can_undo(self) -> Bool { @trial is not none or @history.can_undo() }

pub fn Draft.can_redo(self) -> Bool { @trial is none and @history.can_redo() }

pub fn Draft.can_bring_back(self) -> Bool { @settled.bars.is_empty() and @last_cleared is not none }

pub fn Draft.has_no_other_route(self) -> Bool { @trial is none and @is_at_dead_end }

// Makes a change as one step of Undo, after finishing any choice.
pub fn Draft.change(edit self, make_change: fn(edit Song)) {
  @finish_step()
  @try_out(make_change)
  @finish_step()
}

// Shows a change without making it a step yet. It takes the place of any that was being tried.
pub fn Draft.try_out(edit self, make_change: fn(edit Song)) {
  var changed: Song = @settled
  make_change(edit changed)

  // allow(slow-guard): this checks that the song is on course, and a route has at most four steps.
  @trial = if changed == @settled { none } else { changed }
}

// Every step of Undo is made here. What leaves the song as it was makes none.
pub fn Draft.finish_step(edit self) {
  next = @trial.take() else return
  @history.record(@settled)
  @step_forward(next)
}

pub fn Draft.undo(edit self) {
  @finish_step()
  var earlier: SongOnCourse = @settled
  if @history.undo(edit earlier) { @settle_on(earlier) }
}

pub fn Draft.redo(edit self) {
  @finish_step()
  var later: SongOnCourse = @settled
  if @history.redo(edit later) { @step_forward(later) }
}

// A step that empties the chart is a Clear, whether it's new or redone.
fn Draft.step_forward(edit self, take next: SongOnCourse) {
  if next.bars.is_empty() and not @settled.bars.is_empty() { @last_cleared = @settled }
  @settle_on(next)
}

fn Draft.settle_on(edit self, take song: SongOnCourse) {
  @settled = song
  @is_at_dead_end = false
}

pub fn Draft.turn_down(edit self, chord: Chord) {
  @change(it => it.turn_down(chord))
  @is_at_dead_end = @settled.next_pivot() == chord
}

pub fn Draft.bring_back(edit self) {
  cleared = @last_cleared
  @change(it => if it.bars.is_empty() and cleared is some(song) { it = song.resumed() })
}
