// Which name each pot goes by, since six of them have two.
import json { Json }
import ./harmony { Chord, Hour, Key, Role }
import ./spelling { WrittenChord, WrittenKey }

// The name that she has chosen at each of the three hours that have two. It's saved with the song.
pub data Spelling { has_c_flat: Bool = false, has_g_flat: Bool = false, has_d_flat: Bool = true }
pub Spelling is Json

fn Spelling.uses_flats(self, hour: Hour) -> Bool {
  match hour {
    5 => @has_c_flat
    6 => @has_g_flat
    7 => @has_d_flat
    else => hour > 7
  }
}

pub fn Spelling.written(self, key: Key) -> WrittenKey {
  claim result.key() == key

  WrittenKey.of(key, @uses_flats(key.hour))
}

// From now on, this key goes by this name.
pub fn Spelling.adopt(edit self, chosen: WrittenKey) {
  claim @written(chosen.key()) == chosen

  // Its relative takes the same signature, and no other key is renamed.
  claim every key: Key {
    @written(key).signature
      == if key.hour == chosen.key().hour {
        chosen.signature
      } else {
        (old self).written(key).signature
      }
  }

  match chosen.key().hour {
    5 => @has_c_flat = chosen.signature < 0
    6 => @has_g_flat = chosen.signature < 0
    7 => @has_d_flat = chosen.signature < 0
    else => {}
  }
}

// What the views ask for names. A key shares its signature with its relative, unless it's named
// `apart`, as E♭ minor is while playback pivots into it from F♯ major.
pub data PotNames { spelling: Spelling = Spelling {}, apart: WrittenKey? = none }

pub fn PotNames.written(self, key: Key) -> WrittenKey {
  claim result.key() == key

  if @apart is some(name) and name.key() == key { name } else { @spelling.written(key) }
}

pub fn PotNames.key_name(self, key: Key) -> Text { @written(key).name() }

// A chord as it's written in any key, whether it belongs there or is only a visitor.
pub fn PotNames.chord_in(self, chord: Chord, key: Key) -> WrittenChord {
  @written(key).spell(chord)
}

// A chord as it's written in the key where it has this role.
pub fn PotNames.chord_as(self, role: Role) -> WrittenChord {
  // It's spelled for that very role, so all that `spell` claims of a key's own chords applies.
  claim result == @written(role.key).spell(role.chord()) and role.key.role_of(role.chord()) == role

  // No two degrees of a scale have the same root.
  prove every degree in 0..7 {
    if role.key.pitch(degree) == role.chord().root { degree == role.degree }
  }

  @chord_in(role.chord(), role.key)
}

pub fn PotNames.chord_name(self, role: Role) -> Text { @chord_as(role).name() }
