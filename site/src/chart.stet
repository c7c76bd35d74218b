// The song as a chord chart, with a passage for each key that it passes through.
import ./harmony { Key, Role, has_all_notes }
import ./song { Bar }
import ./spelling { Spelling, numeral }

// `next_role` is what a pivot becomes in the key that it leads to.
pub data Entry { key position: Int, role: Role, next_role: Role? }

pub data Passage { key: Key, entries: List<Entry> }

// A pivot is written under the key that it leaves, and a visitor under the one that it interrupts.
fn key_of(bar: Bar) -> Key { bar.bench.key_of(bar.role) }

fn next_role(bar: Bar, next_key: Key) -> Role? {
  chord = bar.role.chord()
  if next_key != key_of(bar) and key_of(bar).has(chord) { next_key.role_of(chord) } else { none }
}

spec fn entries_of(chart: [Passage]) -> [Entry] { chart.flat_map(passage => passage.entries) }

// The key that a chord was heard in, or for a visitor, the one that the song was in.
spec fn passage_key(bar: Bar) -> Key {
  if has_all_notes(bar.bench.home, bar.role.chord()) { bar.role.key } else { bar.bench.home }
}

// `home` is the key that the song is in now, and so the one that follows its last chord.
pub fn passages(bars: [Bar], home: Key) -> List<Passage> {
  // Each chord is written once, in order.
  claim entries_of(result).size == bars.size
  claim every i, entry in entries_of(result) { entry.position == i }

  claim every passage in result {
    every entry in passage.entries {
      bars.get(entry.position) is some(bar)
        and entry.role == bar.role
        and passage.key == passage_key(bar)
    }
  }

  // A chord is a pivot exactly when another key follows it and it fits both. Its second role is the
  // one that it has in that key.
  claim every passage in result {
    every entry in passage.entries {
      following = if bars.get(entry.position + 1) is some(bar) { passage_key(bar) } else { home }
      chord = entry.role.chord()
      entry.next_role?.key
        == if following != passage.key
            and has_all_notes(passage.key, chord)
            and has_all_notes(following, chord) {
              some(following)
            } else {
              none
            }
    }
  }

  // No chord is shown as a pivot unless it fits both keys.
  claim every passage in result {
    every entry in passage.entries {
      if entry.next_role is some(next) {
        next.chord() == entry.role.chord()
          and next.key != passage.key
          and has_all_notes(passage.key, next.chord())
      }
    }
  }

  var found = List<Passage>()
  for position, bar in bars {
    invariant entries_of(found).size == position
    invariant every i, it in entries_of(found) { it.position == i }

    spec written = entries_of(found)
    if found.last()?.key != key_of(bar) { found.push(Passage { key: key_of(bar), entries: [] }) }
    next_key = if bars.get(position + 1) is some(next) { key_of(next) } else { home }
    entry = Entry { position, role: bar.role, next_role: next_role(bar, next_key) }
    spec earlier = found[..found.size - 1]
    prove written == entries_of(earlier) + found[found.size - 1].entries
    found[found.size - 1].entries.push(entry)
    prove found[..found.size - 1] == earlier
    prove entries_of(found) == entries_of(earlier) + found[found.size - 1].entries
    prove entries_of(found) == written + [entry]
  }

  found
}

pub fn Passage.chord_name(self, entry: Entry, names: Spelling) -> Text {
  names.chord_in(entry.role.chord(), @key).name()
}

pub fn Passage.analysis(self, entry: Entry) -> Text {
  if entry.role.key != @key { return "visitor" }
  next = entry.next_role else return numeral(entry.role)
  "{numeral(entry.role)} = {numeral(next)}"
}

fn Passage.line(self, names: Spelling) -> Text {
  chords = @entries.map(entry => "{@chord_name(entry, names)} ({@analysis(entry)})")
  "{names.key_name(@key)}: {chords.join(" | ")}"
}

pub fn as_text(bars: [Bar], home: Key, names: Spelling) -> Text {
  passages(bars, home).map(passage => passage.line(names)).join("\n")
}
