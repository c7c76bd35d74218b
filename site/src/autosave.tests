import test_tabs { css, open_tab }
import ./harmony { Chord, Key }
import ./helpers { QuietSpeaker, listed, open_saved, save_in_other_tab, save_text }
import ./song { Song }
import ./synth { Speaker }
import ./trip { Trip }

with test_tabs, Speaker = QuietSpeaker {}

test "the song, the route and the spelling outlast a reload" {
  tab = open_tab("/")
  tab.type("Heading for", "G♭ major")
  tab.type("Sound", "Plucked strings")
  helpers.play(tab, "C Am")
  tab.reload()
  expect listed(tab, ".song b") == "C, Am"
  expect listed(tab, ".route h2") == "The way to G♭ major"
  expect listed(tab, ".tray .cue .shard-name") == "B"
  expect tab.value("Sound") == "strings"
}

// A page test can't kill its browser, but :unsent is the one area that outlasts that.
test "the song is kept where a browser's crash can't take it" {
  tab = open_tab("/")
  helpers.play(tab, "C F G")
  expect tab.stored(:unsent, "song") == save_text(song_of_c_f_g())
}

test "a song that's saved in :local is carried on, and doesn't come back once it's cleared" {
  tab = open_saved(save_text(song_of_c_f_g()), :local)
  helpers.play(tab, "Am")
  tab.reload()
  expect listed(tab, ".song b") == "C, F, G, Am"
  tab.click("Clear")
  tab.reload()
  expect listed(tab, ".song b") == ""
}

test "two tabs work on one song, and neither can undo the other's chords" {
  first = open_tab("/")
  second = open_tab("/")
  helpers.play(first, "C")
  helpers.play(second, "F")
  expect listed(first, ".song b") == "C, F" and first.is_disabled("Undo")
}

test "she can still play if what's saved is damaged and nothing more can be" {
  tab = open_tab("/")
  tab.store(each(:unsent, :local), "song", `{"bench":{"home":{"hour":40}}}`, is_heard: false)
  tab.set_storage_full(true)
  tab.reload()
  helpers.play(tab, "C G")
  expect tab.texts(css(".song b")) == ["C", "G"]
}

test "chords that couldn't be saved stay on the page, and are saved once there's room" {
  tab = open_tab("/")
  helpers.play(tab, "C")
  tab.set_storage_full(true)
  helpers.play(tab, "F G Dm")
  tab.click("Undo")
  expect listed(tab, ".song b") == "C, F, G"
  expect tab.has_text(css("body"), "couldn't be saved")
  tab.set_storage_full(false)
  helpers.play(tab, "Am")
  tab.reload()
  expect listed(tab, ".song b") == "C, F, G, Am"
}

test "a chord that was undone stays undone after a reload" {
  tab = open_tab("/")
  helpers.play(tab, "C G")
  tab.click("Undo")
  tab.reload()
  expect listed(tab, ".song b") == "C"
}

test "a saved route that doesn't pass through the song's key starts again, and no chord is lost" {
  e_major = Key { hour: 4, mode: :major }
  var saved = Song {}
  saved.play(Chord { root: 5, quality: :major })
  saved.trip = Trip { from: Key { hour: 3, mode: :major }, to: e_major, done: each(0, 1) }

  is_from_another_tab = each(false, true)
  tab = open_tab("/")
  save_in_other_tab(tab, saved, is_heard: is_from_another_tab)
  if not is_from_another_tab { tab.reload() }
  expect listed(tab, ".route hgroup p") == "2 key changes from C major, the fewest possible"
  expect listed(tab, ".tray .cue .shard-name") == "Em" and listed(tab, ".song b") == "F"
}

test "a saved route can't say that she has arrived in a key that she isn't in" {
  trip = Trip { from: Song {}.bench.home, to: Key { hour: 4, mode: :major }, done: each(4, 99) }
  tab = open_saved(save_text(Song { trip }), each(:unsent, :local))
  expect listed(tab, ".route h2") == "Stuck in C major?"
}

fn song_of_c_f_g() -> Song {
  var song = Song {}
  for root in [0, 5, 7] { song.play(Chord { root, quality: :major }) }
  song
}

test "a tab that missed another's chords plays on after them" {
  tab = open_tab("/")
  helpers.play(tab, "C")
  save_in_other_tab(tab, song_of_c_f_g(), is_heard: false)
  helpers.play(tab, "Am")
  expect listed(tab, ".song b") == "C, F, G, Am"
  tab.reload()
  expect listed(tab, ".song b") == "C, F, G, Am"
}

test "Redo can't write over another tab's chords, whether or not this tab has heard of them" {
  tab = open_tab("/")
  helpers.play(tab, "Am")
  tab.click("Undo")
  save_in_other_tab(tab, song_of_c_f_g(), is_heard: each(false, true))
  tab.press("ctrl+shift+z")
  expect listed(tab, ".song b") == "C, F, G" and tab.is_disabled("Redo")
}

test "a song that's cleared in one tab is offered in the others, old and new" {
  (first, second) = (open_tab("/"), open_tab("/"))
  helpers.play(first, "C F")
  first.click("Clear")
  other = if each(false, true) { open_tab("/") } else { second }
  other.click("Bring back the cleared song")
  expect listed(first, ".song b") == "C, F" and listed(other, ".song b") == "C, F"
}

test "a Clear that couldn't be saved at first doesn't lose the song" {
  tab = open_tab("/")
  helpers.play(tab, "C F")
  tab.set_storage_full(true)
  tab.click("Clear")
  tab.set_storage_full(false)
  tab.type("Playing in", "G major")
  tab.reload()
  tab.click("Bring back the cleared song")
  expect listed(tab, ".song b") == "C, F"
}

test "the cleared song isn't brought back over chords that this tab hasn't heard of" {
  tab = open_tab("/")
  helpers.play(tab, "Am")
  tab.click("Clear")
  save_in_other_tab(tab, song_of_c_f_g(), is_heard: false)
  tab.click("Bring back the cleared song")
  expect listed(tab, ".song b") == "C, F, G"
}

// She goes to a control by Tab, so one that's added later is tried too.
test "whichever control she uses in a tab that missed a save, that song isn't lost" {
  set_time_limit(120s)
  tab = open_tab("/")
  tab.click("Go to E major")
  helpers.play(tab, "C")
  save_in_other_tab(tab, song_of_c_f_g(), is_heard: false)

  // The 24 pots come last, and are all alike, so the first few will do.
  most_controls = 38
  expect tab.count(css("select, input, button:not(.key), [tabindex='0']")) < most_controls
  tab.focus("Playing in")
  for _ in 0..each(0..most_controls) { tab.press("tab") }
  tab.press(if tab.count(css("select:focus")) > 0 { "down" } else { "enter" })

  // Escape shuts the help, and Undo takes back whatever she has changed.
  for key in ["escape", "ctrl+z"] { tab.press(key) }
  tab.reload()
  expect listed(tab, ".song b") == "C, F, G"
}
