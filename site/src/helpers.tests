import test_tabs { BrowserTab, css }
import ./harmony { Chord, Quality }
import ./pottery
import ./synth { Instrument, Speaker }

pub const all_chords: List<Chord> =
  Quality.all.flat_map(quality => List.filled_by(12, root => Chord { root, quality }))

pub data QuietSpeaker {}

pub QuietSpeaker is Speaker {
  fn sound(self, _frequencies: [F64], _instrument: Instrument) {}
}

pub fn play(tab: BrowserTab, chords: Str) {
  for name in chords.words() { tab.click("Play {name}") }
}

// The shards that the wheel draws on a key's pot.
pub fn shards_on(tab: BrowserTab, key: Str) -> Text {
  shards = ".wheel [aria-label='Go to {key}'] .placed"
  List
    .filled_by(
      tab.count(css(shards)),
      i => tab.attribute(css("{shards}:nth-of-type({i + 1})"), "data-chord") else "?",
    )
    .join(" ")
}

// The text of everything that a selector matches.
pub fn listed(tab: BrowserTab, selector: Str) -> Text { tab.texts(css(selector)).join(", ") }

// A shard's outline and fill.
pub fn look_of(chord: Chord) -> (Text, Text) {
  glaze = pottery.glaze(chord)
  (pottery.shape_of(chord).outline, "oklch({glaze.lightness} {glaze.chroma} {glaze.hue})")
}

// The chord whose shard is drawn in a group, going by its shape and glaze, and not by its name.
pub fn chord_drawn(tab: BrowserTab, group: Str) -> Chord? {
  glazed = css("{group} > path[fill^=oklch]")
  look = (try tab.attribute(glazed, "d"), try tab.attribute(glazed, "fill"))

  // The paint and the broken edge have to follow the same outline.
  if tab.count(css("{group} > path:not([d='{look.0}'])")) > 0 { return none }
  all_chords.first_where(chord => look_of(chord) == look)
}

// The same for each shard of a pot.
pub fn chords_drawn_on(tab: BrowserTab, pot: Str) -> List<Chord?> {
  shards = "{pot} .placed"
  List.filled_by(tab.count(css(shards)), i => chord_drawn(tab, "{shards}:nth-of-type({i + 1})"))
}
