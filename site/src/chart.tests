// The names that the chart is written in.
import json
import test_tabs { BrowserTab, css, open_tab, wait }
import ./helpers { QuietSpeaker, listed, play }
import ./save { Save }
import ./song { Song }
import ./synth { Speaker }

with test_tabs, Speaker = QuietSpeaker {}

fn copied_lines(tab: BrowserTab) -> List<Text> {
  tab.click("Copy")
  (tab.copied() else panic("nothing was copied")).lines().map(line => Text(line))
}

// Each passage is a key to choose, and the chords to play in it.
fn write_song(passages: [(Str, Str)]) -> BrowserTab {
  tab = open_tab("/")
  for (key, chords) in passages {
    tab.type("Playing in", key)
    play(tab, chords)
  }

  tab
}

test "passing G♭ major in the picker leaves a passage in F♯ major as she wrote it" {
  tab = write_song([("F♯ major", "F♯ B C♯"), ("G♭ major", ""), ("G major", "G")])
  if each(false, true) { tab.reload() }
  expect copied_lines(tab) == ["F♯ major: F♯ (I) | B (IV) | C♯ (V)", "G major: G (I)"]
  expect listed(tab, ".song h2, .song b") == "F♯ major, F♯, B, C♯, G major, G"
  expect tab.is_visible("Go to G♭ major")

  tab.click("Hear the song")
  expect listed(tab, ".hovering") == "F♯" and listed(tab, ".label.home h2") == "F♯ major"
  wait(10s)
  expect tab.is_visible("Go to G♭ major")
}

test "heading for F♯ major leaves a passage in E♭ minor as she wrote it" {
  tab = write_song([("E♭ minor", "E♭m A♭m"), ("C major", "C")])
  tab.type("Heading for", "F♯ major")
  expect copied_lines(tab) == ["E♭ minor: E♭m (i) | A♭m (iv)", "C major: C (I)"]
  expect tab.is_visible("Go to D♯ minor")
}

test "playing on in a pot under its other name begins a passage, with no pivot" {
  tab = write_song([("F♯ major", "F♯"), ("G♭ major", "C♭")])
  expect copied_lines(tab) == ["F♯ major: F♯ (I)", "G♭ major: C♭ (IV)"]
  expect listed(tab, ".song .turning") == ""
}

fn press_offer(tab: BrowserTab, passage: Int, text: Str) {
  tab.click(css(".passage:nth-of-type({passage}) button", text: text))
}

test "a passage is rewritten by itself, as one step of Undo" {
  tab = write_song([("F♯ major", "F♯ B C♯"), ("G♭ major", ""), ("G major", "G")])
  tab.reload()
  tab.type("Playing in", "G♭ major")
  play(tab, "G♭")
  as_played = copied_lines(tab)
  expect as_played == ["F♯ major: F♯ (I) | B (IV) | C♯ (V)", "G major: G (I)", "G♭ major: G♭ (I)"]
  expect listed(tab, ".passage button") == "Write as G♭ major, Write as F♯ major"

  press_offer(tab, 1, "Write as G♭ major")
  expect copied_lines(tab)
    == ["G♭ major: G♭ (I) | C♭ (IV) | D♭ (V)", "G major: G (I)", "G♭ major: G♭ (I)"]
  tab.click("Undo")
  expect copied_lines(tab) == as_played
}

test "rewriting the last passage joins it to the one before, and renames the pot that she's in" {
  tab = write_song([("F♯ major", "F♯"), ("G♭ major", "C♭")])
  tab.click("Write as F♯ major")
  expect copied_lines(tab) == ["F♯ major: F♯ (I) | B (IV)"]
  expect tab.value("Playing in") == "F♯ major" and tab.is_visible("Go to D♯ minor")
  tab.click("Undo")
  expect copied_lines(tab).size == 2 and tab.value("Playing in") == "G♭ major"
}

test "a passage joins those on both sides, and as it wasn't the last, the pot keeps its name" {
  tab = write_song([("F♯ major", "F♯"), ("G♭ major", "C♭"), ("F♯ major", "C♯"), ("G♭ major", "")])
  tab.click("Write as F♯ major")
  tab.reload()
  expect copied_lines(tab) == ["F♯ major: F♯ (I) | B (IV) | C♯ (V)"]
  expect tab.value("Playing in") == "G♭ major"
}

test "rewriting the last passage leaves the pot alone once she has left its key" {
  tab = write_song([("F♯ major", "F♯"), (each("D♯ minor", "C major"), "")])
  tab.click("Write as G♭ major")
  expect listed(tab, ".song h2, .song b") == "G♭ major, G♭" and tab.is_visible("Go to F♯ major")
}

test "an offer does nothing if another tab has put a different song in its place" {
  tab = write_song([("B major", "B"), ("F♯ major", "F♯")])
  var other = Song {}
  other.jump_to(Key { hour: 7, mode: :major })
  for _ in 0..each(1, 2) { other.play(other.bench.home.role(0).chord()) }
  tab.store(:unsent, "song", json.encode(Save.of(other)), is_heard: false)
  tab.click("Write as G♭ major")
  expect listed(tab, ".song h2") == "D♭ major" and tab.is_disabled("Undo")
}
