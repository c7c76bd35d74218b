import test_tabs { css, open_blank_tab, open_tab }
import ./helpers { QuietSpeaker, listed }

with test_tabs, Speaker = QuietSpeaker {}

test "the song, the route and the spelling outlast a reload" {
  tab = open_tab("/")
  tab.type("Heading for", "G♭ major")
  tab.type("Sound", "Plucked strings")
  helpers.play(tab, "C Em")
  tab.reload()
  expect listed(tab, ".song b") == "C, Em"
  expect listed(tab, ".route h2") == "The way to G♭ major"
  expect listed(tab, ".tray .cue .shard-name") == "F♯m"
  expect tab.value("Sound") == "strings"
}

test "two tabs work on one song, and neither can undo the other's chords" {
  first = open_tab("/")
  second = open_tab("/")
  helpers.play(first, "C")
  helpers.play(second, "F")
  expect listed(first, ".song b") == "C, F" and first.is_disabled("Undo")
}

test "she can still play if what's saved is damaged and nothing more can be" {
  tab = open_blank_tab()
  tab.store(:local, "song", `{"bench":{"home":{"hour":40}}}`)
  tab.set_storage_full(true)
  tab.visit("/")
  helpers.play(tab, "C G")
  expect tab.texts(css(".song b")) == ["C", "G"]
}

test "a chord that was undone stays undone after a reload" {
  tab = open_tab("/")
  helpers.play(tab, "C G")
  tab.click("Undo")
  tab.reload()
  expect listed(tab, ".song b") == "C"
}
