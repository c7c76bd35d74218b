// How keys, notes and chords are written. A note or a chord has no name of its own here: the only
// way to get one is to say which key it appears in.
import json { Json }
import ./harmony { Degree, Hour, Key, Mode, Quality, Role }

// `sharp_order` is the letter's place in a key signature's sharps. Flats come in the reverse order.
pub table Letter | capital: Str | pitch: Int | sharp_order: Int {
  c              | "C"          | 0          | 2
  d              | "D"          | 2          | 4
  e              | "E"          | 4          | 6
  f              | "F"          | 5          | 1
  g              | "G"          | 7          | 3
  a              | "A"          | 9          | 5
  b              | "B"          | 11         | 7
}

pub table Accidental | sign: Str | semitones: Int {
  flat               | "♭"       | -1
  natural            | ""        | 0
  sharp              | "♯"       | 1
}

pub data Note { letter: Letter, accidental: Accidental }

pub fn Note.name(self) -> Text { "{@letter.capital}{@accidental.sign}" }

spec fn sound_of(note: Note) -> Int { (note.letter.pitch + note.accidental.semitones + 12) % 12 }

spec fn letters_between(low: Note, high: Note) -> Int {
  (Int(high.letter) - Int(low.letter) + 7) % 7
}

// The number of sharps in a key signature. Flats are negative.
pub type Signature = Int where -7 <= it <= 7

spec fn accidental_under(signature: Int, letter: Letter) -> Accidental {
  if letter.sharp_order <= signature { return :sharp }
  if 8 - letter.sharp_order <= -signature { :flat } else { :natural }
}

// There are 30 of these for the 24 keys, since F♯ major and G♭ major, for example, sound the same.
pub data WrittenKey { signature: Signature, mode: Mode }

pub fn WrittenKey.key(self) -> Key { Key { hour: (@signature + 12) % 12, mode: @mode } }

// Finds a note on the line of fifths, which runs from F♭ at 0, through C at 8, to B♯ at 20.
fn WrittenKey.find_note(self, degree: Degree) -> Note {
  degree_in_major = if @mode == :major { degree } else { (degree + 5) % 7 }
  place = 7 + @signature + (degree_in_major * 2 + 1) % 7
  Note { letter: Letter.all[(place * 4 + 3) % 7], accidental: Accidental.all[place / 7] }
}

pub fn WrittenKey.note(self, degree: Degree) -> Note {
  // The name stands for the right sound.
  claim sound_of(result) == @key().pitch(degree)

  // The scale takes each letter in turn, so F♯ major has an E♯ and no F.
  claim letters_between(@find_note(0), result) == degree

  // Its sharp or flat is the one in the key signature.
  claim result.accidental == accidental_under(@signature, result.letter)

  @find_note(degree)
}

pub fn WrittenKey.name(self) -> Text { "{@note(0).name()} {@mode.name}" }

// Which name is in use at each of the three hours of the circle that have two.
pub data Spelling { has_c_flat: Bool = false, has_g_flat: Bool = false, has_d_flat: Bool = true }
pub Spelling is Json

fn Spelling.uses_flats(self, hour: Hour) -> Bool {
  match hour {
    5 => @has_c_flat
    6 => @has_g_flat
    7 => @has_d_flat
    else => hour > 7
  }
}

pub fn Spelling.written(self, key: Key) -> WrittenKey {
  claim result.key() == key

  WrittenKey {
    signature: if @uses_flats(key.hour) { key.hour - 12 } else { key.hour },
    mode: key.mode,
  }
}

// From now on, this key goes by this name.
pub fn Spelling.adopt(edit self, chosen: WrittenKey) {
  claim @written(chosen.key()) == chosen

  match chosen.key().hour {
    5 => @has_c_flat = chosen.signature < 0
    6 => @has_g_flat = chosen.signature < 0
    7 => @has_d_flat = chosen.signature < 0
    else => {}
  }
}

// The root, third and fifth of a chord, as its key writes them.
pub fn Spelling.notes(self, role: Role) -> [Note; 3] {
  claim every i in 0..3 { sound_of(result[i]) == role.chord().pitches()[i] }
  claim every i in 0..3 { letters_between(result[0], result[i]) == 2 * i }
  claim every note in result {
    note.accidental == accidental_under(@written(role.key).signature, note.letter)
  }

  scale = @written(role.key)
  [scale.note(role.degree), scale.note((role.degree + 2) % 7), scale.note((role.degree + 4) % 7)]
}

pub fn Spelling.note_names(self, role: Role) -> Text {
  @notes(role).map(note => note.name()).join(" ")
}

// The notes of a chord that another key lacks.
pub fn Spelling.notes_outside(self, role: Role, other: Key) -> List<Note> {
  pitches = role.chord().pitches()
  var outside = List<Note>()
  for i, note in @notes(role) {
    if not other.roles().any(step => other.pitch(step.degree) == pitches[i]) { outside.push(note) }
  }

  outside
}

table suffix(quality: Quality) -> Str {
  :major      => ""
  :minor      => "m"
  :diminished => "°"
}

pub fn Spelling.chord_name(self, role: Role) -> Text {
  "{@notes(role)[0].name()}{suffix(role.chord().quality)}"
}

pub fn Spelling.key_name(self, key: Key) -> Text { @written(key).name() }

const numerals: List<Text> = ["I", "II", "III", "IV", "V", "VI", "VII"]

pub fn numeral(role: Role) -> Text {
  capitals = numerals[role.degree]
  match role.chord().quality {
    :major => capitals
    :minor => capitals.lower_ascii()
    :diminished => "{capitals.lower_ascii()}°"
  }
}

table degree_name(mode: Mode, degree: Degree) -> Str {
  _      | 0 => "tonic"
  _      | 1 => "supertonic"
  _      | 2 => "mediant"
  _      | 3 => "subdominant"
  _      | 4 => "dominant"
  _      | 5 => "submediant"
  :major | _ => "leading tone"
  :minor | _ => "subtonic"
}

pub fn role_name(role: Role) -> Text { degree_name(role.key.mode, role.degree) }
