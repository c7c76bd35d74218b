import test_tabs { css, open_tab }
import ./helpers { QuietSpeaker, play }

test "a shard sounds its notes, on the chosen instrument"
    with test_tabs, Speaker = QuietSpeaker {} {
  tab = open_tab("/")
  tab.type("Sound", "Clay ocarinas")
  play(tab, "Am")
  expect Speaker.sound.calls.size == 1
  heard = Speaker.sound.calls[0].args
  expect heard.frequencies.map(it => it.to_fixed(1)) == ["110.0", "220.0", "261.6", "329.6"]
  expect heard.instrument == :ocarinas
}

test "each instrument plays in a real browser" with test_tabs {
  tab = open_tab("/")

  // Asking for a size moves the test to Chromium.
  expect tab.bounding_box(css(".tray")).width > 0.0
  for instrument in Instrument.all {
    tab.type("Sound", instrument.label)
    play(tab, "C G")
  }
}
