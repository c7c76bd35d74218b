// The page's state, and everything that changes it.
import storage
import extra/undo
import ./harmony { Chord, Key }
import ./playback
import ./save { Save }
import ./song { Song, SongOnCourse }
import ./sound
import ./spelling { PotNames, WrittenKey }

// How things stood before a change. Each key that she presses in a picker starts from here again.
data Outset { song: SongOnCourse, has_no_other_way: Bool }

// Only the :unsent area outlasts a browser's crash. Earlier versions kept the song in :local, and
// that one stands in until the first save.
live earlier_song = storage.slot("song", Save {})

live saved_song =
  storage.slot("song", @earlier_song.value, area: :unsent, on.outside_change: follow_other_tab())

// This is a copy of what's saved, so that the page still works where nothing can be saved.
pub var current: SongOnCourse = @saved_song.value.current_song().resumed()
var last_cleared: Song? = @saved_song.value.cleared_song()

// Whether the tray and the keyboard play sevenths. It's no part of the song.
pub var plays_sevenths = false

// Whether she has asked for another way, and there was none. It lasts until the song changes.
pub var has_no_other_way = false
var history = undo.History<SongOnCourse>.new(max_steps: 200)

// The history learns of a change only once it's finished, since she may yet stop where she began.
var outset: Outset? = none
pub live before_choice = @outset?.song else @current
live has_unfinished_step = @outset is some(it) and it.song != @current

pub live shown = playback.now?.scene else @current
pub live spelling = playback.now?.names else PotNames { spelling: @current.spelling }
pub live recent = @shown.recent_chords()
pub live can_undo = @has_unfinished_step or @history.can_undo()
pub live can_redo = not @has_unfinished_step and @history.can_redo()
pub live can_bring_back = @current.bars.is_empty() and @last_cleared is not none

fn change(make_change: fn(edit Song)) {
  finish_choice()
  choose(make_change)
}

// Every change to the song goes through here, so that it can be undone. While a picker's choice is
// open, each takes the place of the one before.
fn choose(make_change: fn(edit Song)) {
  get_ready_to_save()
  if @outset is none {
    @outset = Outset { song: @current, has_no_other_way: @has_no_other_way }
  }

  var changed: Song = @before_choice
  make_change(edit changed)

  // allow(slow-guard): this checks that the song is on course, and a route has at most four steps.
  if changed != @current { go_on_to(changed) }
  @has_no_other_way = @outset?.has_no_other_way == true and not @has_unfinished_step
  if not keep_choice_open.running { record_step() }
}

pub action keep_choice_open(time: Duration) {
  restart if running

  await sleep(time)
  record_step()
}

pub fn finish_choice() {
  keep_choice_open.stop()
  record_step()
}

fn record_step() {
  if @outset.take() is some(it) and it.song != @current { @history.record(it.song) }
}

pub fn take_back() {
  finish_choice()
  get_ready_to_save()
  if @history.undo(edit @current) { save() }
}

pub fn redo() {
  finish_choice()
  get_ready_to_save()
  var redone: SongOnCourse = @current
  if @history.redo(edit redone) { go_on_to(redone) }
}

// A step that empties the chart is a Clear, whether it's new or redone.
fn go_on_to(take next: SongOnCourse) {
  if next.bars.is_empty() and not @current.bars.is_empty() { @last_cleared = @current }
  @current = next
  save()
}

fn save() {
  @has_no_other_way = false
  @saved_song.set(Save.of(@current, cleared: @last_cleared))
}

// A save replaces the whole song, so first take in any from another tab that hasn't been heard of.
fn get_ready_to_save() {
  playback.stop()
  @saved_song.read_again()
}

fn follow_other_tab() {
  playback.stop()
  @current = @saved_song.value.current_song().resumed()
  @last_cleared = @saved_song.value.cleared_song()
  @has_no_other_way = false
  @outset = none
  @history.clear()
}

pub fn play(chord: Chord) {
  change(it => it.play(chord))
  sound.strike(chord)
}

pub fn switch_sevenths(is_on: Bool) { @plays_sevenths = is_on }

pub fn compare_with(neighbor: Key) { change(it => it.compare_with(neighbor)) }

pub fn head_for(to: Key) { change(it => it.head_for(to)) }

pub fn turn_down(chord: Chord) {
  change(it => it.turn_down(chord))
  @has_no_other_way = @current.next_pivot() == chord
}

pub fn end_trip() { change(it => it.end_trip()) }

pub fn choose_destination(chosen: WrittenKey?) {
  choose(it => {
    if chosen is some(to) {
      it.head_for(to.key())
      it.spelling.adopt(to)
    } else if it.destination() is not none {
      it.end_trip()
    }
  })
}

pub fn choose_home(home: WrittenKey) {
  choose(it => {
    it.jump_to(home.key())
    it.spelling.adopt(home)
  })
}

pub fn rewrite(position: Int, name: WrittenKey) { change(it => it.rewrite(position, name)) }

pub fn clear() { change(it => it.clear()) }

pub fn bring_back() {
  change(it => if it.bars.is_empty() and @last_cleared is some(cleared) { it = cleared.resumed() })
}
