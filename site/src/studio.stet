// The page's state, and everything that changes it.
import storage
import extra/undo
import ./bench { Bench }
import ./harmony { Chord, Key }
import ./song { Song }
import ./spelling { WrittenKey }
import ./synth { Instrument, Speaker }
import ./voicing

live saved_song = storage.slot("song", Song {}, on.outside_change: follow_other_tab())
live saved_instrument = storage.slot("instrument", Instrument.piano)

// This is a copy of what's saved, so that the page still works where nothing can be saved.
pub var current: Song = @saved_song.value
pub var instrument: Instrument = @saved_instrument.value
var history = undo.History<Song>.new(max_steps: 200)

pub live spelling = @current.spelling
pub live recent = @current.recent_chords()
pub live can_undo = @history.can_undo()

// Every change to the song goes through here, so that it can be undone.
fn change(make_change: fn(edit Song)) {
  var changed = @current
  make_change(edit changed)
  if changed == @current { return }
  @history.record(@current)
  @current = changed
  @saved_song.set(@current)
}

pub fn take_back() {
  if @history.undo(edit @current) { @saved_song.set(@current) }
}

fn follow_other_tab() {
  @current = @saved_song.value
  @history.clear()
}

pub fn play(chord: Chord) {
  change(it => it.play(chord))
  sound(chord)
}

pub fn sound(chord: Chord) {
  Speaker.sound(voicing.voice(chord).sorted().map(voicing.hertz), @instrument)
}

pub fn choose_instrument(chosen: Instrument) {
  @instrument = chosen
  @saved_instrument.set(chosen)
}

pub fn compare_with(neighbor: Key) { change(it => it.compare_with(neighbor)) }

pub fn head_for(to: Key) { change(it => it.head_for(to)) }

pub fn end_trip() { change(it => it.trip = none) }

pub fn choose_destination(to: WrittenKey) {
  change(it => {
    it.head_for(to.key())
    it.spelling.adopt(to)
  })
}

pub fn choose_home(home: WrittenKey) {
  change(it => {
    it.jump_to(home.key())
    it.spelling.adopt(home)
  })
}

pub fn clear() {
  change(it => it = Song { bench: Bench(it.bench.home), spelling: it.spelling })
}
