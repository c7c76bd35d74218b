// How keys, notes and chords are written. A note or a chord has no name of its own here: the only
// way to get one is to say which key it appears in.
import ./harmony {
  Chord, Degree, Key, Mode, Pitch, Quality, Role, Seventh, has_all_notes, is_note_of,
}

// `sharp_order` is the letter's place in a key signature's sharps. Flats come in the reverse order.
pub table Letter | capital: Str | pitch: Int | sharp_order: Int {
  c              | "C"          | 0          | 2
  d              | "D"          | 2          | 4
  e              | "E"          | 4          | 6
  f              | "F"          | 5          | 1
  g              | "G"          | 7          | 3
  a              | "A"          | 9          | 5
  b              | "B"          | 11         | 7
}

pub table Accidental | sign: Str | semitones: Int {
  double_flat        | "♭♭"      | -2
  flat               | "♭"       | -1
  natural            | ""        | 0
  sharp              | "♯"       | 1
  double_sharp       | "♯♯"      | 2
}

pub data Note { letter: Letter, accidental: Accidental }

pub fn Note.name(self) -> Text { "{@letter.capital}{@accidental.sign}" }

fn Note.pitch(self) -> Pitch {
  claim result == sound_of(self)

  (@letter.pitch + @accidental.semitones).floor_mod(12)
}

// The same letter, raised or lowered to a pitch, if that's within two semitones of its natural.
fn Note.altered_to(self, pitch: Pitch) -> Note? {
  claim every note: Note {
    (result == note) == (note.letter == @letter and sound_of(note) == pitch)
  }

  above_double_flat = (pitch - @letter.pitch + 14) % 12
  Note { letter: @letter, accidental: try Accidental.all.get(above_double_flat) }
}

spec fn sound_of(note: Note) -> Int { (note.letter.pitch + note.accidental.semitones + 12) % 12 }

spec fn letters_between(low: Note, high: Note) -> Int {
  (Int(high.letter) - Int(low.letter) + 7) % 7
}

// The number of sharps in a key signature. Flats are negative.
pub type Signature = Int where -7 <= it <= 7

spec fn accidental_under(signature: Int, letter: Letter) -> Accidental {
  if letter.sharp_order <= signature { return :sharp }
  if 8 - letter.sharp_order <= -signature { :flat } else { :natural }
}

// There are 30 of these for the 24 keys, since F♯ major and G♭ major, for example, sound the same.
pub data WrittenKey { signature: Signature, mode: Mode }

pub fn WrittenKey.key(self) -> Key { Key { hour: (@signature + 12) % 12, mode: @mode } }

// A key under its name with flats or its name with sharps, if it has both.
pub fn WrittenKey.of(key: Key, prefers_flats: Bool) -> WrittenKey {
  claim result.key() == key
  claim every name: WrittenKey {
    if name.key() == key and name.has_flats() == prefers_flats { result == name }
  }

  has_flats = key.hour > 7 or (key.hour >= 5 and prefers_flats)
  WrittenKey { signature: if has_flats { key.hour - 12 } else { key.hour }, mode: key.mode }
}

pub fn WrittenKey.has_flats(self) -> Bool { @signature < 0 }

pub fn WrittenKey.other_name(self) -> WrittenKey? {
  claim every name: WrittenKey { (result == name) == (name.key() == @key() and name != self) }

  other = WrittenKey.of(@key(), not @has_flats())
  if other == self { none } else { other }
}

// Finds a note on the line of fifths, which runs from F♭ at 0, through C at 8, to B♯ at 20.
fn WrittenKey.find_note(self, degree: Degree) -> Note {
  degree_in_major = if @mode == :major { degree } else { (degree + 5) % 7 }
  place = 7 + @signature + (degree_in_major * 2 + 1) % 7
  Note { letter: Letter.all[(place * 4 + 3) % 7], accidental: Accidental.all[1 + place / 7] }
}

pub fn WrittenKey.note(self, degree: Degree) -> Note {
  // The name stands for the right sound.
  claim sound_of(result) == @key().pitch(degree)

  // The scale takes each letter in turn, so F♯ major has an E♯ and no F.
  claim letters_between(@find_note(0), result) == degree

  // Its sharp or flat is the one in the key signature.
  claim result.accidental == accidental_under(@signature, result.letter)

  @find_note(degree)
}

// A minor key's raised seventh keeps the letter of the note that it raises.
pub fn WrittenKey.raised_note(self) -> Note? {
  claim (result is none) == (@mode == :major)
  claim if result is some(note) {
    @key().raised_pitch() is some(pitch)
      and sound_of(note) == pitch
      and note.letter == @note(6).letter
  }

  @note(6).altered_to(try @key().raised_pitch())
}

pub fn WrittenKey.name(self) -> Text { "{@note(0).name()} {@mode.name}" }

// The root, third and fifth stand for the right sounds, and take every other letter.
spec fn spells(notes: [Note; 3], chord: Chord) -> Bool {
  every i in 0..3 {
    sound_of(notes[i]) == chord.triad_pitches()[i] and letters_between(notes[0], notes[i]) == 2 * i
  }
}

pub type WrittenChord { pub readonly chord: Chord, triad: [Note; 3], seventh: Note? }
  claim spells(@triad, @chord)
  // A seventh stands for the right sound too, and takes the seventh letter from the root.
  claim (@seventh is none) == (@chord.seventh is none)
  claim if @seventh is some(note) {
    @chord.seventh_pitch() is some(pitch)
      and sound_of(note) == pitch
      and letters_between(@triad[0], note) == 6
  }

// Only the major triads of G♯♯, C♭♭ and F♭♭ have sevenths that would need three signs.
spec fn has_room_for_seventh(triad: [Note; 3]) -> Bool {
  not (triad[0].accidental == :double_flat and triad[0].letter is :c | :f)
    and not (triad[1].accidental == :double_sharp
      and triad[1].letter == :b
      and triad[0].accidental == :double_sharp)
}

// Adds the chord's seventh, if it has one, to the notes of its triad.
fn WrittenChord.new(chord: Chord, triad: [Note; 3]) -> WrittenChord {
  proved require spells(triad, chord) and has_room_for_seventh(triad)
  claim result.chord == chord and result.triad == triad
  claim never panics

  pitch = chord.seventh_pitch() else return WrittenChord { chord, triad, seventh: none }
  natural = Note { letter: Letter.all[(Int(triad[0].letter) + 6) % 7], accidental: :natural }
  seventh = natural.altered_to(pitch) else panic("no root is so far out that it needs three signs")
  WrittenChord { chord, triad, seventh }
}

// What follows a chord's numeral. It follows the root too, after the m of a minor chord.
table suffix(quality: Quality, seventh: Seventh?) -> Str {
  :diminished | none         => "°"
  :diminished | _            => "ø7"
  _           | none         => ""
  _           | some(:minor) => "7"
  _           | some(:major) => "maj7"
}

pub fn WrittenChord.name(self) -> Text {
  minor = if @chord.quality == :minor { "m" } else { "" }
  "{@triad[0].name()}{minor}{suffix(@chord.quality, @chord.seventh)}"
}

fn WrittenChord.notes(self) -> List<Note> {
  claim result[..3] == @triad and result.get(3) == @seventh and result.size <= 4

  [root, third, fifth] = @triad
  seventh = @seventh else return [root, third, fifth]
  [root, third, fifth, seventh]
}

pub fn WrittenChord.note_names(self) -> Text { @notes().map(note => note.name()).join(" ") }

// Whether a note's sound is neither one of a key's seven, nor its raised note.
spec fn lacks(key: Key, note: Note) -> Bool {
  not is_note_of(key, sound_of(note))
    and not (key.mode == :minor and sound_of(note) == (key.tonic() + 11) % 12)
}

// The notes whose sounds a key lacks.
pub fn WrittenChord.notes_outside(self, key: Key) -> List<Note> {
  claim result == @notes().filter(note => lacks(key, note))

  // If there are none, then only the raised note can keep the chord out.
  claim if result.is_empty() and not has_all_notes(key, @chord) { @raised_note_of(key) is not none }

  @notes().filter(note => not key.has_note(note.pitch()) and key.raised_pitch() != note.pitch())
}

// The chord's own name for a key's raised note, if it has that sound.
pub fn WrittenChord.raised_note_of(self, key: Key) -> Note? {
  claim if result is some(note) { @notes().has(note) and key.raised_pitch() == note.pitch() }

  @notes().first_where(note => key.raised_pitch() == note.pitch())
}

// A visitor takes the spelling of lowest rank. That's the one that alters the key's notes least,
// then the one with the fewest signs, and then the sharpest.
spec fn rank_under(signature: Int, notes: [Note; 3]) -> (Int, Int, Int) {
  opaque
  (
    notes.sum(
      note => (note.accidental.semitones - accidental_under(signature, note.letter).semitones).abs()
    ),
    notes.sum(note => note.accidental.semitones.abs()),
    -notes.sum(note => note.accidental.semitones),
  )
}

data Candidate { notes: [Note; 3], rank: (Int, Int, Int) }

// Spells a chord's triad by altering the notes of the key's own chord on a degree.
fn WrittenKey.candidate(self, chord: Chord, degree: Degree) -> Candidate? {
  claim if result is some(it) {
    spells(it.notes, chord) and it.rank == rank_under(@signature, it.notes)
  }

  claim every rival: [Note; 3] {
    if spells(rival, chord) and rival[0].letter == @note(degree).letter {
      result is some(it) and it.notes == rival
    }
  }

  own = [@note(degree), @note((degree + 2) % 7), @note((degree + 4) % 7)]
  [root, third, fifth] = chord.triad_pitches()
  notes = [try own[0].altered_to(root), try own[1].altered_to(third), try own[2].altered_to(fifth)]
  var alteration = 0, signs = 0, sharpness = 0
  for i in 0..3 {
    semitones = notes[i].accidental.semitones
    alteration += (semitones - own[i].accidental.semitones).abs()
    signs += semitones.abs()
    sharpness += semitones
  }

  Candidate { notes, rank: (alteration, signs, -sharpness) }
}

// Every chord fits some key, and could be written as that key writes it.
proof fn can_be_spelled(chord: Chord) {
  claim any notes: [Note; 3] { spells(notes, chord) }

  if harmony.key_with(chord, :major).role_of(chord) is some(role) {
    prove spells(WrittenKey.of(role.key, false).own_triad(role), chord)
  }
}

// A triad that has no room for a seventh always loses to the same one a letter away.
proof fn the_best_has_room(signature: Signature, best: [Note; 3], chord: Chord) {
  require spells(best, chord)
  require every rival: [Note; 3] {
    if spells(rival, chord) { rank_under(signature, best) <= rank_under(signature, rival) }
  }

  claim has_room_for_seventh(best)

  if not has_room_for_seventh(best) {
    rival = match best[0].letter {
      :g => [
        Note { letter: :a, accidental: :natural },
        Note { letter: :c, accidental: :sharp },
        Note { letter: :e, accidental: :natural },
      ]
      :c => [
        Note { letter: :b, accidental: :flat },
        Note { letter: :d, accidental: :natural },
        Note { letter: :f, accidental: :natural },
      ]
      else => [
        Note { letter: :e, accidental: :flat },
        Note { letter: :g, accidental: :natural },
        Note { letter: :b, accidental: :flat },
      ]
    }

    prove spells(rival, chord)
    prove rank_under(signature, rival) < rank_under(signature, best)
  }
}

fn WrittenKey.spell_visitor(self, chord: Chord) -> [Note; 3] {
  claim spells(result, chord) and has_room_for_seventh(result)

  // Two signs on a note are always enough.
  claim never panics
  claim every rival: [Note; 3] {
    if spells(rival, chord) {
      rank_under(@signature, result) <= rank_under(@signature, rival)
    }
  }

  candidates = [0, 1, 2, 3, 4, 5, 6].filter_map(degree => @candidate(chord, degree))

  // The scale has every letter, so every spelling is among the candidates.
  prove every letter: Letter {
    any degree in 0..7 { @note(degree).letter == letter }
  }

  prove every degree in 0..7 {
    if @candidate(chord, degree) is some(it) { candidates.has(it) }
  }

  prove every it in candidates { it.rank == rank_under(@signature, it.notes) }
  prove every rival: [Note; 3] {
    if spells(rival, chord) {
      any it in candidates { it.notes == rival }
    }
  }

  proof can_be_spelled(chord)
  best = candidates.min_by(it => it.rank)?.notes else panic("every chord can be spelled")
  proof the_best_has_room(@signature, best, chord)
  best
}

// The root, third and fifth of one of the key's own chords.
fn WrittenKey.own_triad(self, role: Role) -> [Note; 3] {
  proved require role.key == @key()
  claim every i in 0..3 { sound_of(result[i]) == role.chord().triad_pitches()[i] }
  claim every i in 0..3 { letters_between(result[0], result[i]) == 2 * i }
  claim every i, note in result {
    if role.is_raised and i == 1 {
      note == @raised_note()
    } else {
      note.accidental == accidental_under(@signature, note.letter)
    }
  }

  third = if role.is_raised {
    @raised_note() else panic("only a minor key has a raised chord")
  } else {
    @note((role.degree + 2) % 7)
  }

  [@note(role.degree), third, @note((role.degree + 4) % 7)]
}

fn WrittenKey.spell_own(self, role: Role) -> WrittenChord {
  proved require role.key == @key()
  claim result.chord == role.chord() and result.triad == @own_triad(role)
  claim if result.seventh is some(note) {
    note.accidental == accidental_under(@signature, note.letter)
  }

  WrittenChord(role.chord(), @own_triad(role))
}

// A triad may belong to the key though its seventh is a visitor.
fn WrittenKey.spell_triad(self, triad: Chord) -> [Note; 3] {
  claim spells(result, triad) and has_room_for_seventh(result)

  role = @key().role_of(triad) else return @spell_visitor(triad)
  @own_triad(role)
}

// A chord as this key writes it, whether it belongs here or is only a visitor. Every chord's name
// on the page comes from here, so it depends only on the chord and the written key.
pub fn WrittenKey.spell(self, chord: Chord) -> WrittenChord {
  claim result.chord == chord
  claim if @key().role_of(chord) is some(role) { result == @spell_own(role) }
  claim if not has_all_notes(@key(), chord.triad()) {
    result.triad == @spell_visitor(chord.triad())
  }

  // Two signs are enough for a seventh too.
  claim never panics

  if @key().role_of(chord) is some(role) { return @spell_own(role) }
  WrittenChord(chord, @spell_triad(chord.triad()))
}

pub proof fn a_seventh_renames_nothing(name: WrittenKey, chord: Chord) {
  claim name.spell(chord).triad == name.spell(chord.triad()).triad

  if name.key().role_of(chord) is some(role) {
    prove name.key().role_of(chord.triad()) == Role { ..role, has_seventh: false }
  }
}

const numerals: List<Text> = ["I", "II", "III", "IV", "V", "VI", "VII"]

pub fn numeral(role: Role) -> Text {
  (chord, capitals) = (role.chord(), numerals[role.degree])
  letters = if chord.quality == :major { capitals } else { capitals.lower_ascii() }
  "{letters}{suffix(chord.quality, chord.seventh)}"
}

table degree_name(mode: Mode, degree: Degree) -> Str {
  _      | 0 => "tonic"
  _      | 1 => "supertonic"
  _      | 2 => "mediant"
  _      | 3 => "subdominant"
  _      | 4 => "dominant"
  _      | 5 => "submediant"
  :major | _ => "leading tone"
  :minor | _ => "subtonic"
}

pub fn role_name(role: Role) -> Text { degree_name(role.key.mode, role.degree) }
