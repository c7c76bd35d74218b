import ./helpers { all_chords, all_written_keys }
import ./pot_names { PotNames }
import ./spelling_model

fn scale(signature: Signature, mode: Mode) -> Text {
  List.filled_by(7, degree => WrittenKey { signature, mode }.note(degree).name()).join(" ")
}

expect scale(0, :major) == "C D E F G A B"
expect scale(-1, :major) == "F G A B♭ C D E"
expect scale(6, :major) == "F♯ G♯ A♯ B C♯ D♯ E♯"
expect scale(-6, :major) == "G♭ A♭ B♭ C♭ D♭ E♭ F"
expect scale(7, :minor) == "A♯ B♯ C♯ D♯ E♯ F♯ G♯"
expect scale(-7, :minor) == "A♭ B♭ C♭ D♭ E♭ F♭ G♭"

fn tonics(mode: Mode) -> Text {
  all_written_keys.filter(key => key.mode == mode).map(key => key.note(0).name()).join(" ")
}

expect tonics(:major) == "C♭ G♭ D♭ A♭ E♭ B♭ F C G D A E B F♯ C♯"
expect tonics(:minor) == "A♭ E♭ B♭ F C G D A E B F♯ C♯ G♯ D♯ A♯"

test "a key's chords have their usual names and numerals" {
  d_major = Key { hour: 2, mode: :major }.roles()
  expect d_major.map(role => PotNames {}.chord_name(role)).join(" ") == "D Em F♯m G A Bm C♯°"
  expect d_major.map(numeral).join(" ") == "I ii iii IV V vi vii°"

  c_minor = Key { hour: 9, mode: :minor }.roles()
  expect c_minor.map(role => PotNames {}.chord_name(role)).join(" ") == "Cm D° E♭ Fm Gm A♭ B♭ G"
  expect c_minor.map(numeral).join(" ") == "i ii° III iv v VI VII V"
}

test "one chord is spelled two ways where the sharp keys meet the flat keys" {
  in_b = Key { hour: 5, mode: :major }.role(4)
  in_d_flat = Key { hour: 7, mode: :major }.role(3)
  expect in_b.chord() == in_d_flat.chord()
  expect PotNames {}.chord_as(in_b).note_names() == "F♯ A♯ C♯"
  expect PotNames {}.chord_as(in_d_flat).note_names() == "G♭ B♭ D♭"
}

test "the notes that keep a chord out of a key are named" {
  b_chord = Key { hour: 4, mode: :major }.role(4)
  outside = PotNames {}.chord_as(b_chord).notes_outside(Key { hour: 0, mode: :major })
  expect outside.map(note => note.name()) == ["D♯", "F♯"]
}

test "a key's sevenths have their usual names and numerals" {
  c_major = Key { hour: 0, mode: :major }.roles(has_seventh: true)
  expect c_major.map(role => PotNames {}.chord_name(role)).join(" ")
    == "Cmaj7 Dm7 Em7 Fmaj7 G7 Am7 Bø7"
  expect c_major.map(numeral).join(" ") == "Imaj7 ii7 iii7 IVmaj7 V7 vi7 viiø7"
}

test "a visitor's seventh takes the seventh letter, whatever signs that needs" {
  (signature, mode, root, notes) = each(
    (0, Mode.major, 0, "C E G B♭"),
    (0, Mode.major, 1, "D♭ F A♭ C♭"),
    (5, Mode.minor, 3, "D♯ F♯♯ A♯ C♯"),
    (7, Mode.minor, 5, "E♯ G♯♯ B♯ D♯"),
  )
  chord = Chord { root: Pitch(root), quality: :major, seventh: :minor }
  expect WrittenKey { signature, mode }.spell(chord).note_names() == notes
}

test "in each of the 30 keys, all 84 chords are spelled and numbered as the model does it" {
  written = each(all_written_keys)
  key = written.name()
  for chord in all_chords {
    expect written.spell(chord).note_names() == spelling_model.notes(chord, key).join(" ")
    expect written.spell(chord).name() == spelling_model.name(chord, key)
    expect written.key().has(chord) == spelling_model.fits(chord, key)
    role = written.key().role_of(chord) else continue
    expect numeral(role) == spelling_model.numeral(chord, key)
  }
}
