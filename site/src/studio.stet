// The page's state, and everything that changes it.
import extra/undo
import ./bench { Bench }
import ./harmony { Chord, Key }
import ./song { Song }
import ./spelling { WrittenKey }
import ./synth { Instrument, Speaker }
import ./voicing

pub var current = Song {}
pub var instrument = Instrument.piano
var history = undo.History<Song>.new(max_steps: 200)

pub live spelling = @current.spelling
pub live recent = @current.recent_chords()
pub live can_undo = @history.can_undo()

// Every change to the song goes through here, so that it can be undone.
fn change(make_change: fn(edit Song)) {
  var changed = @current
  make_change(edit changed)
  if changed == @current { return }
  @history.record(@current)
  @current = changed
}

pub fn take_back() { @history.undo(edit @current) }

pub fn play(chord: Chord) {
  change(it => it.play(chord))
  sound(chord)
}

pub fn sound(chord: Chord) {
  Speaker.sound(voicing.voice(chord).sorted().map(voicing.hertz), @instrument)
}

pub fn choose_instrument(chosen: Instrument) { @instrument = chosen }

pub fn compare_with(neighbor: Key) { change(it => it.compare_with(neighbor)) }

pub fn head_for(to: Key) { change(it => it.head_for(to)) }

pub fn end_trip() { change(it => it.trip = none) }

pub fn choose_destination(to: WrittenKey) {
  change(it => {
    it.head_for(to.key())
    it.spelling.adopt(to)
  })
}

pub fn choose_home(home: WrittenKey) {
  change(it => {
    it.jump_to(home.key())
    it.spelling.adopt(home)
  })
}

pub fn clear() {
  change(it => it = Song { bench: Bench(it.bench.home), spelling: it.spelling })
}
