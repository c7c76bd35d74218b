// The song as a chord chart, with a passage for each key that it passes through.
import ./harmony { Key, Role }
import ./song { Bar }
import ./spelling { Spelling, numeral }

// `next_role` is what a pivot becomes in the key that it leads to.
pub data Entry { key position: Int, role: Role, next_role: Role? }

pub data Passage { key: Key, entries: List<Entry> }

// A pivot is written under the key that it leaves, and a visitor under the one that it interrupts.
fn key_of(bar: Bar) -> Key { bar.bench.key_of(bar.role) }

fn next_role(bar: Bar, next_bar: Bar?) -> Role? {
  next_key = if bar.bench.home != key_of(bar) { bar.bench.home } else { key_of(try next_bar) }
  if next_key == key_of(bar) { none } else { next_key.role_of(bar.role.chord()) }
}

pub fn passages(bars: [Bar]) -> List<Passage> {
  var found = List<Passage>()
  for position, bar in bars {
    if found.last()?.key != key_of(bar) { found.push(Passage { key: key_of(bar), entries: [] }) }
    entry = Entry { position, role: bar.role, next_role: next_role(bar, bars.get(position + 1)) }
    found[found.size - 1].entries.push(entry)
  }

  found
}

pub fn Passage.chord_name(self, entry: Entry, names: Spelling) -> Text {
  names.chord_in(entry.role.chord(), @key).name()
}

pub fn Passage.analysis(self, entry: Entry) -> Text {
  if entry.role.key != @key { return "visitor" }
  next = entry.next_role else return numeral(entry.role)
  "{numeral(entry.role)} = {numeral(next)}"
}

fn Passage.line(self, names: Spelling) -> Text {
  chords = @entries.map(entry => "{@chord_name(entry, names)} ({@analysis(entry)})")
  "{names.key_name(@key)}: {chords.join(" | ")}"
}

pub fn as_text(bars: [Bar], names: Spelling) -> Text {
  passages(bars).map(passage => passage.line(names)).join("\n")
}
