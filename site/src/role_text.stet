import ./harmony { Role }
import ./spelling { numeral }
import ./studio

// A shard's role in some key, as in "ii in D♭ major, as E♭m". The name is added only if that key
// doesn't use the one that's painted on the shard.
pub view RoleText(role: Role, shard: Role) {
  live name = studio.spelling.chord_name(role)

  <b style.color="var(--gold)">{numeral(role)}</b>
  " in {studio.spelling.key_name(role.key)}"
  if @name != studio.spelling.chord_name(shard) { ", as {@name}" }
}
