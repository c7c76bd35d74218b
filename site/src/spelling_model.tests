// A slow model of README.md's rule for spelling a chord. It works from the name of the key alone,
// and shares nothing with spelling.stet.
import ./harmony { Chord }

const letters: List<Text> = ["C", "D", "E", "F", "G", "A", "B"]
const major_scale = [0, 2, 4, 5, 7, 9, 11]
const minor_scale = [0, 2, 3, 5, 7, 8, 10]

// How many sharps make a letter sound as a pitch. Flats are negative.
fn sharps_for(letter: Int, pitch: Int) -> Int {
  (pitch - major_scale[letter] + 6).floor_mod(12) - 6
}

fn note_name(letter: Int, sharps: Int) -> Text {
  letters[letter] + (if sharps > 0 { "♯" } else { "♭" }).repeat(sharps.abs())
}

// The letter of each step of a key's scale, and its sharps.
fn steps_of(key_name: Str) -> List<(Int, Int)> {
  tonic_letter = letters.find_where(it => key_name.starts_with(it)) else panic("no such key")
  tonic_sharps = if key_name.contains("♯") { 1 } else if key_name.contains("♭") { -1 } else { 0 }
  tonic = major_scale[tonic_letter] + tonic_sharps
  semitones = if key_name.ends_with("major") { major_scale } else { minor_scale }
  List.filled_by(7, step => {
    letter = (tonic_letter + step) % 7
    (letter, sharps_for(letter, tonic + semitones[step]))
  })
}

pub fn scale(key_name: Str) -> List<Text> {
  steps_of(key_name).map(((letter, sharps)) => note_name(letter, sharps))
}

pub fn pitch_of(key_name: Str, step: Int) -> Int {
  (letter, sharps) = steps_of(key_name)[step]
  (major_scale[letter] + sharps).floor_mod(12)
}

pub fn notes(chord: Chord, key_name: Str) -> List<Text> {
  steps = steps_of(key_name)
  var spellings = List<(Int, Int, Int, List<Text>)>()
  for first_step in 0..7 {
    var altered = 0, signs = 0, sharpness = 0, names = List<Text>()
    for i, pitch in chord.pitches()[..3] {
      (letter, own_sharps) = steps[(first_step + 2 * i) % 7]
      sharps = sharps_for(letter, pitch)
      altered += (sharps - own_sharps).abs()
      signs += sharps.abs()
      sharpness += sharps
      names.push(note_name(letter, sharps))
    }

    // The seventh has no say in which spelling is best.
    if chord.pitches().get(3) is some(pitch) {
      letter = steps[(first_step + 6) % 7].0
      names.push(note_name(letter, sharps_for(letter, pitch)))
    }

    spellings.push((altered, signs, -sharpness, names))
  }

  spellings.sorted()[0].3
}

pub fn name(chord: Chord, key_name: Str) -> Text {
  root = notes(chord, key_name)[0]
  match (chord.quality, chord.seventh) {
    (:major, none) => root
    (:minor, none) => "{root}m"
    (:diminished, none) => "{root}°"
    (:major, some(:minor)) => "{root}7"
    (:major, some(:major)) => "{root}maj7"
    (:minor, some(_)) => "{root}m7"
    (:diminished, some(_)) => "{root}ø7"
  }
}

// A minor key's seventh note, a semitone higher.
pub fn raised_note(key_name: Str) -> Text? {
  (letter, sharps) = steps_of(key_name)[6]
  if key_name.ends_with("minor") { note_name(letter, sharps + 1) } else { none }
}

// Whether it's V or V7 of a minor key.
pub fn is_raised(chord: Chord, key_name: Str) -> Bool {
  raised = raised_note(key_name) else return false
  own = scale(key_name)
  [own[4], raised, own[1], own[3]][..chord.pitches().size] == notes(chord, key_name)
}

pub fn fits(chord: Chord, key_name: Str) -> Bool {
  own = scale(key_name)
  notes(chord, key_name).all(note => own.has(note)) or is_raised(chord, key_name)
}

fn word_for(chord: Chord, key_name: Str, words: Str) -> Text {
  require fits(chord, key_name)

  step = scale(key_name).find(notes(chord, key_name)[0]) else panic("its root is in the scale")
  words.split(',').list()[step]
}

pub fn numeral(chord: Chord, key_name: Str) -> Text {
  if is_raised(chord, key_name) {
    return if chord.seventh is none { "V" } else { "V7" }
  }

  words = match (key_name.ends_with("major"), chord.seventh is none) {
    (true, true) => "I,ii,iii,IV,V,vi,vii°"
    (true, false) => "Imaj7,ii7,iii7,IVmaj7,V7,vi7,viiø7"
    (false, true) => "i,ii°,III,iv,v,VI,VII"
    (false, false) => "i7,iiø7,IIImaj7,iv7,v7,VImaj7,VII7"
  }

  word_for(chord, key_name, words)
}

pub fn role_name(chord: Chord, key_name: Str) -> Text {
  seventh = if key_name.ends_with("major") { "leading tone" } else { "subtonic" }
  word_for(chord, key_name, "tonic,supertonic,mediant,subdominant,dominant,submediant,{seventh}")
}
