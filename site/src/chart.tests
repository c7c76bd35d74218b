// The names that the chart is written in.
import test_tabs { BrowserTab, open_tab, wait }
import ./helpers { QuietSpeaker, listed, play }
import ./synth { Speaker }

with test_tabs, Speaker = QuietSpeaker {}

fn copied_lines(tab: BrowserTab) -> List<Text> {
  tab.click("Copy")
  (tab.copied() else panic("nothing was copied")).lines().map(line => Text(line))
}

// Each passage is a key to choose, and the chords to play in it.
fn write_song(passages: [(Str, Str)]) -> BrowserTab {
  tab = open_tab("/")
  for (key, chords) in passages {
    tab.type("Playing in", key)
    play(tab, chords)
  }

  tab
}

test "passing G♭ major in the picker leaves a passage in F♯ major as she wrote it" {
  tab = write_song([("F♯ major", "F♯ B C♯"), ("G♭ major", ""), ("G major", "G")])
  if each(false, true) { tab.reload() }
  expect copied_lines(tab) == ["F♯ major: F♯ (I) | B (IV) | C♯ (V)", "G major: G (I)"]
  expect listed(tab, ".song h2, .song b") == "F♯ major, F♯, B, C♯, G major, G"
  expect tab.is_visible("Go to G♭ major")

  tab.click("Hear the song")
  expect listed(tab, ".hovering") == "F♯" and listed(tab, ".label.home h2") == "F♯ major"
  wait(10s)
  expect tab.is_visible("Go to G♭ major")
}

test "heading for F♯ major leaves a passage in E♭ minor as she wrote it" {
  tab = write_song([("E♭ minor", "E♭m A♭m"), ("C major", "C")])
  tab.type("Heading for", "F♯ major")
  expect copied_lines(tab) == ["E♭ minor: E♭m (i) | A♭m (iv)", "C major: C (I)"]
  expect tab.is_visible("Go to D♯ minor")
}

test "playing on in a pot under its other name begins a passage, with no pivot" {
  tab = write_song([("F♯ major", "F♯"), ("G♭ major", "C♭")])
  expect copied_lines(tab) == ["F♯ major: F♯ (I)", "G♭ major: C♭ (IV)"]
  expect listed(tab, ".song .turning") == ""
}
