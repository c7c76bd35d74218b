// What the page says about keys while she hears the song.
import test_tabs { BrowserTab, css, open_tab, wait }
import ./helpers { QuietSpeaker, listed, play, route_steps }
import ./synth { Speaker }

with test_tabs, Speaker = QuietSpeaker {}

// The hovering chord, and then each pot on the bench with the chord's role there.
fn on_bench(tab: BrowserTab) -> Text { listed(tab, ".hovering, .label h2, .role b") }

test "a pivot leads into the chart's next key, however she got there" {
  tab = open_tab("/")
  play(tab, "C Am")
  (by_ear, chords) = each((true, "B♭"), (false, "F"), (false, ""))
  if by_ear { tab.click("iii in F major") } else { tab.type("Playing in", "F major") }
  play(tab, chords)
  if each(false, true) { tab.reload() }
  tab.click("Hear the song")
  wait(1300ms)
  expect on_bench(tab) == "Am, C major, vi, F major, iii"
  expect listed(tab, ".verdict") == "Am fits both pots, so it opens a way to F major."
}

test "a route's pivot doesn't lead into a key that she then never played in" {
  tab = open_tab("/")
  for button in ["Go to D major", "Play Em", "vi in G major", "Play C", "Hear the song"] {
    tab.click(button)
  }

  expect on_bench(tab) == "Em, C major, iii, G major, vi"
}

test "a pivot from F♯ major into E♭ minor has both those names" {
  tab = open_tab("/")
  tab.type("Playing in", "F♯ major")
  tab.click("Go to D♯ minor")
  for _ in 0..3 { tab.press("n") }
  for button in ["Write as E♭ minor", "Hear the song"] { tab.click(button) }
  expect on_bench(tab) == "G♯m, F♯ major, ii, E♭ minor, iv"
  expect listed(tab, ".verdict")
    == "G♯m, also written A♭m, fits both pots. You’ve crossed into E♭ minor."
  for _ in 0..3 {
    expect not tab.has_text(css(".bench"), "D♯ minor")
    wait(1250ms)
  }
}

test "a last chord leads into the key that she's in, as the picker names it" {
  tab = open_tab("/")
  tab.type("Playing in", "F♯ major")
  play(tab, "G♯m")
  tab.type("Playing in", "E♭ minor")
  tab.click("Hear the song")
  expect on_bench(tab) == "G♯m, F♯ major, ii, E♭ minor, iv"
}

test "the suggestions are for the key that she's in, and not the one that's sounding" {
  tab = open_tab("/")
  play(tab, "C F")
  tab.type("Playing in", "E major")
  play(tab, "E A")
  tab.click("Hear the song")
  expect listed(tab, ".hovering") == "C" and listed(tab, ".route h2") == "Stuck in E major?"
  tab.click("Lift it a whole step: F♯ major")
  expect route_steps(tab) == "G♯m, C♯7, F♯"
}
