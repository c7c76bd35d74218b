// Playing from the computer's keyboard, whose top row is the tray from left to right.
import widgets/shortcuts { Command, Keys }
import ./harmony { Chord, Role }
import ./key_picker
import ./performance { Piece }
import ./playback
import ./studio
import ./typeahead

// The last is for a minor key's V.
pub const own_keys: List<Keys> = ["1", "2", "3", "4", "5", "6", "7", "v"]

// All eight of a minor key's sevenths may be ways through.
pub const crossing_keys: List<Keys> = ["8", "9", "0", "-", "=", "[", "]", "\\"]

pub type Deed = play(Chord) | next_step | perform(Piece) | undo | redo

var listener = shortcuts.Listener()

pub const controls: List<Command<Deed>> = [
  Command { id: :next_step, label: "Play the route’s next step", keys: "n" },
  Command { id: :perform(:route), label: "Hear the route", keys: "r" },
  Command { id: :perform(:whole_song), label: "Hear the song", keys: "s" },
  Command { id: :undo, label: "Undo", keys: "mod+z" },
  Command { id: :redo, label: "Redo", keys: "mod+shift+z" },
]

live commands = shard_commands(studio.current.bench.home.roles(studio.plays_sevenths), own_keys)
  + shard_commands(studio.current.bench.ways_through(studio.plays_sevenths), crossing_keys)
  + controls

fn shard_commands(roles: [Role], keys: [Keys]) -> List<Command<Deed>> {
  List.filled_by(roles.size, i => Command {
    id: Deed.play(roles[i].chord()),
    label: "Play a shard",
    keys: keys[i],
  })
}

// The only fields are selects, and she'll want to play as soon as she has picked a key in one. So a
// shortcut works there too, unless it's a letter of a name that she's typing, as N is of "E minor".
fn is_typing_name(event: KeyEvent) -> Bool {
  letter = event.key.lower_ascii()
  if not event.in_text_field or letter.size != 1 or letter[0] is not 'a'..='z' { return false }
  if own_keys.any(it => it == letter) or controls.any(it => it.keys == letter) {
    return typeahead.is_within_name()
  }

  typeahead.note_letter()
  true
}

// A picker that has the focus has heard this key too, and mustn't take it for part of a choice.
fn play(chord: Chord) {
  key_picker.end_choice()
  studio.play(chord)
}

pub fn press(event: KeyEvent) {
  if is_typing_name(event) { return }
  deed = @listener.press(KeyEvent { ..event, in_text_field: false }, @commands) else return
  if event.repeat and deed is not :undo | :redo { return }
  match deed {
    :play(chord) => play(chord)
    :next_step => if studio.current.cue() is some(step) { play(step.role.chord()) }
    :perform(piece) => playback.start_or_stop(piece, studio.current)
    :undo => studio.undo()
    :redo => studio.redo()
  }
}
