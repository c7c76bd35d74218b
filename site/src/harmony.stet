// Keys and chords as they sound, and the rule for which chord fits which key.
// How they're written down is in spelling.stet.
import json { Json }

// A note in any octave, as the number of semitones above C.
pub type Pitch = Int where 0 <= it < 12

// A step of a scale, where 0 is the tonic.
pub type Degree = Int where 0 <= it < 7

// A place on the circle of fifths, read as a clock. C major and A minor are at 0.
pub type Hour = Int where 0 <= it < 12

pub type Mode = major | minor
pub Mode is Json

// The columns are semitones above the chord's root.
pub table Quality | third: Pitch | fifth: Pitch {
  major           | 4            | 7
  minor           | 3            | 7
  diminished      | 3            | 6
}

pub Quality is Json

// A fourth note, so many semitones above the root.
pub table Seventh | semitones: Pitch {
  minor           | 10
  major           | 11
}

pub Seventh is Json

// `quality` is that of the triad. Only a major one takes a major seventh, so there are four kinds
// of seventh chord, as in G7, Cmaj7, Am7 and Bø7.
pub data Chord { root: Pitch, quality: Quality, seventh: Seventh? = none }
  where seventh != :major or quality == :major

pub Chord is Json

pub fn Chord.triad(self) -> Chord { Chord { root: @root, quality: @quality } }

pub fn Chord.triad_pitches(self) -> [Pitch; 3] {
  // Every claim about a chord's notes rests on this. A triad is two thirds stacked on its root.
  claim result[0] == @root
  claim (result[1] - result[0] + 12) % 12 == if @quality == :major { 4 } else { 3 }
  claim (result[2] - result[1] + 12) % 12 == if @quality == :minor { 4 } else { 3 }

  [@root, (@root + @quality.third) % 12, (@root + @quality.fifth) % 12]
}

pub fn Chord.seventh_pitch(self) -> Pitch? {
  // It's a semitone below the root if it's major, and otherwise a tone.
  claim (result is none) == (@seventh is none)
  claim if result is some(pitch) {
    (@root - pitch + 12) % 12 == if @seventh == :major { 1 } else { 2 }
  }

  seventh = try @seventh
  (@root + seventh.semitones) % 12
}

pub fn Chord.pitches(self) -> List<Pitch> {
  claim result[..3] == @triad_pitches() and result.get(3) == @seventh_pitch() and result.size <= 4

  [root, third, fifth] = @triad_pitches()
  seventh = @seventh_pitch() else return [root, third, fifth]
  [root, third, fifth, seventh]
}

pub data Key { hour: Hour, mode: Mode }
pub Key is Json

pub const all_keys: List<Key> =
  List.filled_by(24, i => Key { hour: i % 12, mode: if i < 12 { :major } else { :minor } })

// No key is without a pot.
claim every key: Key { all_keys.has(key) }

pub fn Key.tonic(self) -> Pitch {
  (@hour * 7 + if @mode == :major { 0 } else { 9 }) % 12
}

// A minor key has the natural minor scale, which is the one that its signature gives.
table semitones_above_tonic(mode: Mode, degree: Degree) -> Pitch {
  _      | 0 => 0
  _      | 1 => 2
  :major | 2 => 4
  :minor | 2 => 3
  _      | 3 => 5
  _      | 4 => 7
  :major | 5 => 9
  :minor | 5 => 8
  :major | _ => 11
  :minor | _ => 10
}

pub fn Key.pitch(self, degree: Degree) -> Pitch {
  (@tonic() + semitones_above_tonic(@mode, degree)) % 12
}

// The claims define a key's notes without the table of scales, so that a slip in either shows.
// They're seven fifths in a row, which at hour 0 are F C G D A E B.
pub spec fn is_note_of(key: Key, pitch: Pitch) -> Bool { (pitch * 7 + 13 - key.hour) % 12 < 7 }

pub fn Key.has_note(self, pitch: Pitch) -> Bool {
  claim result == is_note_of(self, pitch)

  [0, 1, 2, 3, 4, 5, 6].any(degree => @pitch(degree) == pitch)
}

// A minor key's raised seventh note, which is a semitone below its tonic.
pub fn Key.raised_pitch(self) -> Pitch? {
  if @mode == :minor { (@tonic() + 11) % 12 } else { none }
}

// V and V7 of a minor key, whose third is its raised note.
pub spec fn is_minor_dominant(key: Key, chord: Chord) -> Bool {
  key.mode == :minor
    and chord.root == (key.tonic() + 7) % 12
    and chord.quality == :major
    and chord.seventh != :major
}

// The raised note belongs to the key for those two chords alone.
pub spec fn has_all_notes(key: Key, chord: Chord) -> Bool {
  notes = chord.triad_pitches()
  is_note_of(key, notes[0])
    and (is_note_of(key, notes[1])
      or (is_minor_dominant(key, chord) and key.raised_pitch() == notes[1]))
    and is_note_of(key, notes[2])
    and if chord.seventh_pitch() is some(seventh) { is_note_of(key, seventh) }
}

// A key of either mode that a chord fits.
pub spec fn key_with(chord: Chord, mode: Mode) -> Key {
  claim has_all_notes(result, chord) and result.mode == mode

  fifths_above_tonic = match chord.quality {
    :major => if chord.seventh == :minor { 1 } else { 0 }
    :minor => 3
    :diminished => 5
  }

  Key { hour: (chord.root * 7 + 12 - fifths_above_tonic) % 12, mode }
}

// The part that a chord plays in a key, such as the chord on the fifth step of C major.
// `is_raised` tells a minor key's V from its v.
pub data Role { key: Key, degree: Degree, has_seventh: Bool = false, is_raised: Bool = false }
  where not is_raised or (key.mode == :minor and degree == 4)

pub Role is Json { omits_defaults = true }

table quality_on(mode: Mode, degree: Degree) -> Quality {
  :major | 0 or 3 or 4 => :major
  :major | 6           => :diminished
  :minor | 2 or 5 or 6 => :major
  :minor | 1           => :diminished
  _      | _           => :minor
}

table seventh_on(mode: Mode, degree: Degree) -> Seventh {
  :major | 0 or 3 => :major
  :minor | 2 or 5 => :major
  _      | _      => :minor
}

pub fn Role.chord(self) -> Chord {
  claim has_all_notes(@key, result)
  claim @is_raised == is_minor_dominant(@key, result)

  Chord {
    root: @key.pitch(@degree),
    quality: if @is_raised { :major } else { quality_on(@key.mode, @degree) },
    seventh: if @has_seventh { seventh_on(@key.mode, @degree) } else { none },
  }
}

pub fn Key.role(self, degree: Degree) -> Role { Role { key: self, degree } }

// V, or else V7, in a key of either mode.
pub fn Key.dominant(self, has_seventh: Bool = false) -> Role {
  Role { key: self, degree: 4, has_seventh, is_raised: @mode == :minor }
}

// The key's triads, or else its sevenths, by degree. A minor key's V comes after the seven.
pub fn Key.roles(self, has_seventh: Bool = false) -> List<Role> {
  var roles = List.filled_by(7, degree => Role { key: self, degree, has_seventh })
  if @mode == :minor { roles.push(@dominant(has_seventh)) }
  roles
}

// A chord has a role in a key exactly when all of its notes belong to that key.
pub fn Key.role_of(self, chord: Chord) -> Role? {
  claim (result is not none) == has_all_notes(self, chord)
  claim if result is some(role) { role.key == self and role.chord() == chord }

  has_seventh = chord.seventh is not none
  for degree in 0..7 {
    if @pitch(degree) != chord.root { continue }
    role = Role { key: self, degree, has_seventh }
    if role.chord() == chord { return role }
    if degree == 4 and @dominant(has_seventh).chord() == chord { return @dominant(has_seventh) }
  }

  none
}

pub fn Key.has(self, chord: Chord) -> Bool {
  claim result == has_all_notes(self, chord)

  @role_of(chord) is not none
}

// A minor key has its relative major's chords, and V and V7, and no others.
pub proof fn the_raised_note_adds_two_chords(hour: Hour, chord: Chord) {
  spec minor = Key { hour, mode: :minor }
  spec five = Chord { root: (minor.tonic() + 7) % 12, quality: :major }
  spec in_signature = chord.pitches().all(pitch => is_note_of(minor, pitch))
  claim Key { hour, mode: :major }.has(chord) == in_signature
  claim minor.has(chord)
    == (in_signature or chord == five or chord == Chord { ..five, seventh: :minor })
}

// The shorter way round the circle to another key, in hours. Clockwise is positive.
pub fn Key.hours_to(self, other: Key) -> Int { (other.hour - @hour + 17) % 12 - 5 }

// The key of the other mode that has the same tonic.
pub fn Key.parallel(self) -> Key {
  claim result.tonic() == @tonic() and result.mode != @mode

  match @mode {
    :major => Key { ..@turned(9), mode: :minor }
    :minor => Key { ..@turned(3), mode: :major }
  }
}

// The key of the same mode that's so many hours clockwise.
pub fn Key.turned(self, hours: Hour) -> Key { Key { hour: (@hour + hours) % 12, mode: @mode } }
