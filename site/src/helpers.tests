import test_tabs { BrowserTab, css }
import ./synth { Instrument, Speaker }

pub data QuietSpeaker {}

pub QuietSpeaker is Speaker {
  fn sound(self, _frequencies: [F64], _instrument: Instrument) {}
}

pub fn play(tab: BrowserTab, chords: Str) {
  for name in chords.words() { tab.click("Play {name}") }
}

// The shards that the wheel draws on a key's pot.
pub fn shards_on(tab: BrowserTab, key: Str) -> Text {
  shards = ".wheel [aria-label='Go to {key}'] .placed"
  List
    .filled_by(
      tab.count(css(shards)),
      i => tab.attribute(css("{shards}:nth-of-type({i + 1})"), "data-chord") else "?",
    )
    .join(" ")
}

// The text of everything that a selector matches.
pub fn listed(tab: BrowserTab, selector: Str) -> Text { tab.texts(css(selector)).join(", ") }
