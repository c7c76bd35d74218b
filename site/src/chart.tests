// The names that the chart is written in.
import test_tabs { BrowserTab, css, open_tab, wait }
import ./helpers { QuietSpeaker, copied, listed, play, play_passages, save_in_other_tab }
import ./song { Song }
import ./synth { Speaker }

with test_tabs, Speaker = QuietSpeaker {}

test "passing G♭ major in the picker leaves a passage in F♯ major as she wrote it" {
  tab = open_tab("/")
  play_passages(tab, [("F♯ major", "F♯ B C♯"), ("G♭ major", ""), ("G major", "G")])
  if each(false, true) { tab.reload() }
  expect copied(tab) == "F♯ major: F♯ (I) | B (IV) | C♯ (V)\nG major: G (I)"
  expect listed(tab, ".song h2, .song b") == "F♯ major, F♯, B, C♯, G major, G"
  expect tab.is_visible("Go to G♭ major")

  tab.click("Hear the song")
  expect listed(tab, ".hovering") == "F♯" and listed(tab, ".label.home h2") == "F♯ major"
  wait(10s)
  expect tab.is_visible("Go to G♭ major")
}

test "heading for F♯ major leaves a passage in E♭ minor as she wrote it" {
  tab = open_tab("/")
  play_passages(tab, [("E♭ minor", "E♭m A♭m"), ("C major", "C")])
  tab.type("Heading for", "F♯ major")
  expect copied(tab) == "E♭ minor: E♭m (i) | A♭m (iv)\nC major: C (I)"
  expect tab.is_visible("Go to D♯ minor")
}

test "playing on in a pot under its other name begins a passage, with no pivot" {
  tab = open_tab("/")
  play_passages(tab, [("F♯ major", "F♯"), ("G♭ major", "C♭")])
  expect copied(tab) == "F♯ major: F♯ (I)\nG♭ major: C♭ (IV)"
  expect listed(tab, ".song .turning") == ""
}

fn press_offer(tab: BrowserTab, passage: Int, text: Str) {
  tab.click(css(".passage:nth-of-type({passage}) button", text: text))
}

test "a passage is rewritten by itself, as one step of Undo" {
  tab = open_tab("/")
  play_passages(tab, [("F♯ major", "F♯ B C♯"), ("G♭ major", ""), ("G major", "G")])
  tab.reload()
  tab.type("Playing in", "G♭ major")
  play(tab, "G♭")
  as_played = copied(tab)
  expect as_played == "F♯ major: F♯ (I) | B (IV) | C♯ (V)\nG major: G (I)\nG♭ major: G♭ (I)"
  expect listed(tab, ".passage button") == "Write as G♭ major, Write as F♯ major"

  press_offer(tab, 1, "Write as G♭ major")
  expect copied(tab) == "G♭ major: G♭ (I) | C♭ (IV) | D♭ (V)\nG major: G (I)\nG♭ major: G♭ (I)"
  tab.click("Undo")
  expect copied(tab) == as_played
}

test "rewriting the last passage joins it to the one before, and renames the pot that she's in" {
  tab = open_tab("/")
  play_passages(tab, [("F♯ major", "F♯"), ("G♭ major", "C♭")])
  tab.click("Write as F♯ major")
  expect copied(tab) == "F♯ major: F♯ (I) | B (IV)"
  expect tab.value("Playing in") == "F♯ major" and tab.is_visible("Go to D♯ minor")
  tab.click("Undo")
  expect copied(tab).lines().size == 2 and tab.value("Playing in") == "G♭ major"
}

test "a passage joins those on both sides, and as it wasn't the last, the pot keeps its name" {
  tab = open_tab("/")
  play_passages(tab, [("F♯ major", "F♯"), ("G♭ major", "C♭"), ("F♯ major", "C♯"), ("G♭ major", "")])
  tab.click("Write as F♯ major")
  tab.reload()
  expect copied(tab) == "F♯ major: F♯ (I) | B (IV) | C♯ (V)"
  expect tab.value("Playing in") == "G♭ major"
}

test "rewriting the last passage leaves the pot alone once she has left its key" {
  tab = open_tab("/")
  play_passages(tab, [("F♯ major", "F♯"), (each("D♯ minor", "C major"), "")])
  tab.click("Write as G♭ major")
  expect listed(tab, ".song h2, .song b") == "G♭ major, G♭" and tab.is_visible("Go to F♯ major")
}

test "an offer does nothing if another tab has put a different song in its place" {
  tab = open_tab("/")
  play_passages(tab, [("B major", "B"), ("F♯ major", "F♯")])
  var other = Song {}
  other.jump_to(Key { hour: 7, mode: :major })
  for _ in 0..each(1, 2) { other.play(other.bench.home.role(0).chord()) }
  save_in_other_tab(tab, other, is_heard: false)
  tab.click("Write as G♭ major")
  expect listed(tab, ".song h2") == "D♭ major" and tab.is_disabled("Undo")
}
