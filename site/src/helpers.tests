import test_tabs { BrowserTab, css }
import ./harmony { Chord, Quality }
import ./pottery
import ./synth { Instrument, Speaker }

pub const all_triads: List<Chord> =
  Quality.all.flat_map(quality => List.filled_by(12, root => Chord { root, quality }))

pub const all_sevenths: List<Chord> = all_triads.map(triad => Chord { ..triad, seventh: :minor })
  + List.filled_by(12, root => Chord { root, quality: :major, seventh: :major })

pub const all_chords: List<Chord> = all_triads + all_sevenths

pub data QuietSpeaker {}

pub QuietSpeaker is Speaker {
  fn sound(self, _frequencies: [F64], _instrument: Instrument) {}
}

pub fn set_sevenths(tab: BrowserTab, is_on: Bool) {
  if tab.is_checked("Sevenths") != is_on { tab.click("Sevenths") }
}

// The switch is set as each chord needs it.
pub fn play(tab: BrowserTab, chords: Str) {
  for name in chords.words() {
    set_sevenths(tab, name.ends_with("7"))
    tab.click("Play {name}")
  }
}

pub fn open_all(tab: BrowserTab) {
  tab.click(if tab.is_checked("Sevenths") { "All 48" } else { "All 36" })
}

pub fn copied(tab: BrowserTab) -> Text {
  tab.click("Copy")
  tab.copied() else panic("nothing was copied")
}

// The shards that the wheel draws on a key's pot.
pub fn shards_on(tab: BrowserTab, key: Str) -> Text {
  shards = ".wheel [aria-label='Go to {key}'] .placed"
  List
    .filled_by(
      tab.count(css(shards)),
      i => tab.attribute(css("{shards}:nth-of-type({i + 1})"), "data-chord") else "?",
    )
    .join(" ")
}

// The text of everything that a selector matches.
pub fn listed(tab: BrowserTab, selector: Str) -> Text { tab.texts(css(selector)).join(", ") }

// A shard's outline and fill, which a seventh has from its triad.
pub fn look_of(chord: Chord) -> (Text, Text) {
  glaze = pottery.glaze(chord)
  (pottery.shape_of(chord).outline, "oklch({glaze.lightness} {glaze.chroma} {glaze.hue})")
}

// What a shard shows without its name: its triad, and whether it has a seventh's mark.
pub fn drawing_of(chord: Chord) -> (Chord, Bool)? { (chord.triad(), chord.seventh is not none) }

// The chord whose shard is drawn in a group, going by its shape, glaze and mark, and not its name.
pub fn chord_drawn(tab: BrowserTab, group: Str) -> (Chord, Bool)? {
  glazed = css("{group} > path[fill^=oklch]")
  look = (try tab.attribute(glazed, "d"), try tab.attribute(glazed, "fill"))

  // The paint and the broken edge have to follow the same outline.
  if tab.count(css("{group} > path:not([d='{look.0}'])")) > 0 { return none }
  (try all_triads.first_where(it => look_of(it) == look), tab.count(css("{group} > .mark")) == 1)
}

// The same for each shard of a pot.
pub fn chords_drawn_on(tab: BrowserTab, pot: Str) -> List<(Chord, Bool)?> {
  shards = "{pot} .placed"
  List.filled_by(tab.count(css(shards)), i => chord_drawn(tab, "{shards}:nth-of-type({i + 1}) > g"))
}
