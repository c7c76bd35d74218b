import ./harmony { Role }
import ./pot_names { PotNames }
import ./spelling { WrittenChord, numeral }
import ./studio

// This follows a shard's role in some key, as in ", as E♭m". It's empty if that key uses the name
// that's painted on the shard.
pub fn other_name(role: Role, shard: WrittenChord, names: PotNames) -> Text {
  name = names.chord_name(role)
  if name == shard.name() { "" } else { ", as {name}" }
}

// A shard's role in some key, as in "ii in D♭ major, as E♭m".
pub view RoleText(role: Role, shard: WrittenChord) {
  <span>
    <b style.color="var(--gold)">{numeral(role)}</b>
    " in "
    <span style.white-space="nowrap">{studio.shown_names.key_name(role.key)}</span>
  </span>
  {other_name(role, shard, studio.shown_names)}
}
