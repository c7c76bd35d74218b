// The song as a chord chart, with a new passage wherever the key or its name changes.
import ./harmony { Key, Role, has_all_notes }
import ./song { Bar }
import ./spelling { WrittenKey, numeral }

// `next_role` is what a pivot becomes in the key that it leads to.
pub data Entry { key position: Int, role: Role, next_role: Role? }

pub data Passage { heading: WrittenKey, entries: List<Entry> }

// A chord's role in the key that follows it, if that makes it a pivot.
pub fn next_role(bar: Bar, next_key: Key) -> Role? {
  chord = bar.role.chord()
  if next_key != bar.key() and bar.key().has(chord) { next_key.role_of(chord) } else { none }
}

pub spec fn entries_of(chart: [Passage]) -> [Entry] { chart.flat_map(passage => passage.entries) }

// The key that a chord was heard in, or for a visitor, the one that the song was in.
spec fn passage_key(bar: Bar) -> Key {
  if has_all_notes(bar.bench.home, bar.role.chord()) { bar.role.key } else { bar.bench.home }
}

// `home` is the key that the song is in now, and so the one that follows its last chord.
pub fn passages(bars: [Bar], home: Key) -> List<Passage> {
  // Each chord is written once, in order.
  claim entries_of(result).size == bars.size
  claim every i, entry in entries_of(result) { entry.position == i }

  claim every passage in result {
    every entry in passage.entries {
      bars.get(entry.position) is some(bar)
        and entry.role == bar.role
        and passage.heading.key() == passage_key(bar)
        and passage.heading == bar.written_key()
    }
  }

  // No passage is empty, and two in a row never have the same heading.
  claim every passage in result { not passage.entries.is_empty() }
  claim every i in 1..result.size { result[i - 1].heading != result[i].heading }

  // A chord is a pivot exactly when another key follows it and it fits both. Its second role is the
  // one that it has in that key.
  claim every passage in result {
    every entry in passage.entries {
      following = if bars.get(entry.position + 1) is some(bar) { passage_key(bar) } else { home }
      chord = entry.role.chord()
      entry.next_role?.key
        == if following != passage.heading.key()
            and has_all_notes(passage.heading.key(), chord)
            and has_all_notes(following, chord) {
              some(following)
            } else {
              none
            }
    }
  }

  // No chord is shown as a pivot unless it fits both keys.
  claim every passage in result {
    every entry in passage.entries {
      if entry.next_role is some(next) {
        next.chord() == entry.role.chord()
          and next.key != passage.heading.key()
          and has_all_notes(passage.heading.key(), next.chord())
      }
    }
  }

  var found = List<Passage>()
  for position, bar in bars {
    invariant entries_of(found).size == position
    invariant every i, it in entries_of(found) { it.position == i }

    spec written = entries_of(found)
    heading = bar.written_key()
    if found.last()?.heading != heading { found.push(Passage { heading, entries: [] }) }
    next_key = if bars.get(position + 1) is some(next) { next.key() } else { home }
    entry = Entry { position, role: bar.role, next_role: next_role(bar, next_key) }
    spec earlier = found[..found.size - 1]
    prove written == entries_of(earlier) + found[found.size - 1].entries
    found[found.size - 1].entries.push(entry)
    prove found[..found.size - 1] == earlier
    prove entries_of(found) == entries_of(earlier) + found[found.size - 1].entries
    prove entries_of(found) == written + [entry]
  }

  found
}

pub fn Passage.chord_name(self, entry: Entry) -> Text { @heading.spell(entry.role.chord()).name() }

pub fn Passage.analysis(self, entry: Entry) -> Text {
  if entry.role.key != @heading.key() { return "visitor" }
  next = entry.next_role else return numeral(entry.role)
  "{numeral(entry.role)} = {numeral(next)}"
}

fn Passage.line(self) -> Text {
  chords = @entries.map(entry => "{@chord_name(entry)} ({@analysis(entry)})")
  "{@heading.name()}: {chords.join(" | ")}"
}

pub fn as_text(bars: [Bar], home: Key) -> Text {
  passages(bars, home).map(passage => passage.line()).join("\n")
}
