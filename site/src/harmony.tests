import ./helpers

const c_major = Key { hour: 0, mode: :major }
const e_minor = Key { hour: 1, mode: :minor }

expect c_major.roles().map(role => role.chord().root) == [0, 2, 4, 5, 7, 9, 11]
expect e_minor.roles().map(role => role.chord().root) == [4, 6, 7, 9, 11, 0, 2, 11]

test "one chord has a different role in each key" {
  a_minor = Chord { root: 9, quality: :minor }
  expect c_major.role_of(a_minor)?.degree == 5
  expect e_minor.role_of(a_minor)?.degree == 3
}

test "two notes out of three aren't enough" {
  expect not c_major.has(Chord { root: 2, quality: :major })
  expect not e_minor.has(Chord { root: 9, quality: :major })
}

test "the raised note lets V and V7 into a minor key, and nothing into its relative" {
  relative = Key { ..e_minor, mode: :major }
  expect helpers.all_chords.filter(chord => e_minor.has(chord) != relative.has(chord))
    == [Chord { root: 11, quality: :major }, Chord { root: 11, quality: :major, seventh: :minor }]
}

test "nor are three out of four" {
  expect not c_major.has(Chord { root: 0, quality: :major, seventh: :minor })
  expect not c_major.has(Chord { root: 7, quality: :major, seventh: :major })
}

table keys_fitted(quality: Quality, seventh: Seventh?) -> Int {
  :diminished | _            => 2
  :major      | none         => 7
  :major      | some(:minor) => 3
  :major      | some(:major) => 4
  _           | _            => 6
}

test "each kind of chord fits its own number of keys" (chord: Chord) {
  expect all_keys.count(key => key.has(chord)) == keys_fitted(chord.quality, chord.seventh)
}

test "hours are counted the shorter way round" {
  expect c_major.hours_to(e_minor) == 1
  expect e_minor.hours_to(Key { hour: 10, mode: :major }) == -3
  expect c_major.hours_to(Key { hour: 6, mode: :major }) == 6
}
