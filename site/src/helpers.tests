import json
import test_tabs { BrowserTab, TabStorageArea, css, open_blank_tab, open_tab }
import ./harmony { Chord, Mode, Quality }
import ./pottery
import ./save { Save }
import ./song { Song }
import ./spelling { WrittenKey }
import ./synth { Instrument, Speaker }

pub const all_triads: List<Chord> =
  Quality.all.flat_map(quality => List.filled_by(12, root => Chord { root, quality }))

pub const all_sevenths: List<Chord> = all_triads.map(triad => Chord { ..triad, seventh: :minor })
  + List.filled_by(12, root => Chord { root, quality: :major, seventh: :major })

pub const all_chords: List<Chord> = all_triads + all_sevenths

// The major keys and then the minor ones, each from seven flats to seven sharps.
pub const all_written_keys: List<WrittenKey> =
  Mode.all.flat_map(mode => List.filled_by(15, i => WrittenKey { signature: i - 7, mode }))

pub data QuietSpeaker {}

pub QuietSpeaker is Speaker {
  fn sound(self, _frequencies: [F64], _instrument: Instrument) {}
}

// A fresh page, on which she has picked a key, chosen a pot on the wheel, or opened "All 36".
pub fn open_page(
  playing_in: Str? = none,
  heading_for: Str? = none,
  shows_all: Bool = false,
) -> BrowserTab {
  tab = open_tab("/")
  if shows_all { open_all(tab) }
  if playing_in is some(key) { tab.type("Playing in", key) }
  if heading_for is some(key) { tab.click("Go to {key}") }
  tab
}

pub fn save_text(song: Song) -> Text { json.encode(Save.of(song)) }

// A page that finds this save in the browser as it opens.
pub fn open_saved(save: Str, area: TabStorageArea = :unsent, browser: Str = "tab") -> BrowserTab {
  tab = open_blank_tab(browser)

  // The test browser finds the :unsent area only through the page.
  if area == :unsent { tab.visit("/") }
  tab.store(area, "song", save, is_heard: false)
  tab.visit("/")
  tab
}

// A tab that's frozen doesn't hear of such a save.
pub fn save_in_other_tab(tab: BrowserTab, song: Song, is_heard: Bool) {
  tab.store(:unsent, "song", save_text(song), is_heard)
}

pub fn stored_song(tab: BrowserTab) -> Song {
  json.decode<Save>(tab.stored(:unsent, "song") else panic("nothing was saved")).current_song()
}

pub fn set_sevenths(tab: BrowserTab, is_on: Bool) {
  if tab.is_checked("Sevenths") != is_on { tab.click("Sevenths") }
}

// The switch is set as each chord needs it.
pub fn play(tab: BrowserTab, chords: Str) {
  for name in chords.words() {
    set_sevenths(tab, name.ends_with("7"))
    tab.click("Play {name}")
  }
}

// Each passage is a key to pick, and the chords to play in it.
pub fn play_passages(tab: BrowserTab, passages: [(Str, Str)]) {
  for (key, chords) in passages {
    tab.type("Playing in", key)
    play(tab, chords)
  }
}

pub fn open_all(tab: BrowserTab) {
  tab.click(if tab.is_checked("Sevenths") { "All 48" } else { "All 36" })
}

pub fn copied(tab: BrowserTab) -> Text {
  tab.click("Copy")
  tab.copied() else panic("nothing was copied")
}

// The shards that the wheel draws on a key's pot.
pub fn shards_on(tab: BrowserTab, key: Str) -> Text {
  shards = ".wheel [aria-label='Go to {key}'] .placed"
  List
    .filled_by(
      tab.count(css(shards)),
      i => tab.attribute(css("{shards}:nth-of-type({i + 1})"), "data-chord") else "?",
    )
    .join(" ")
}

// The text of everything that a selector matches.
pub fn listed(tab: BrowserTab, selector: Str) -> Text { tab.texts(css(selector)).join(", ") }

pub fn route_steps(tab: BrowserTab) -> Text { listed(tab, ".route .shard-name") }

pub fn tip(tab: BrowserTab, chord: Str) -> Text? { tab.attribute("Play {chord}", "data-tip") }

// A shard's outline and fill, which a seventh has from its triad.
pub fn look_of(chord: Chord) -> (Text, Text) {
  glaze = pottery.glaze(chord)
  (pottery.shape_of(chord).outline, "oklch({glaze.lightness} {glaze.chroma} {glaze.hue})")
}

// What a shard shows without its name: its triad, and whether it has a seventh's mark.
pub fn drawing_of(chord: Chord) -> (Chord, Bool)? { (chord.triad(), chord.seventh is not none) }

// The chord whose shard is drawn in a group, going by its shape, glaze and mark, and not its name.
pub fn chord_drawn(tab: BrowserTab, group: Str) -> (Chord, Bool)? {
  glazed = css("{group} > path[fill^=oklch]")
  look = (try tab.attribute(glazed, "d"), try tab.attribute(glazed, "fill"))

  // The paint and the broken edge have to follow the same outline.
  if tab.count(css("{group} > path:not([d='{look.0}'])")) > 0 { return none }
  (try all_triads.first_where(it => look_of(it) == look), tab.count(css("{group} > .mark")) == 1)
}

// The same for each shard of a pot.
pub fn chords_drawn_on(tab: BrowserTab, pot: Str) -> List<(Chord, Bool)?> {
  shards = "{pot} .placed"
  List.filled_by(tab.count(css(shards)), i => chord_drawn(tab, "{shards}:nth-of-type({i + 1}) > g"))
}
