// Follows the sevenths through the whole page.
import test_tabs { css, open_tab, wait }
import ./helpers { QuietSpeaker, copied, listed, play, shards_on }
import ./synth { Speaker }

with test_tabs, Speaker = QuietSpeaker {}

test "a key's sevenths are written, sounded and saved" {
  tab = open_tab("/")
  play(tab, "Cmaj7 Am7 Dm7 Bø7 G7")
  played = Speaker.sound.calls.map(call => call.args.frequencies.map(it => it.to_fixed(0)))

  // G, and then B, D, F and G.
  expect played[4] == ["98", "247", "294", "349", "392"]
  if each(false, true) { tab.reload() }
  expect copied(tab) == "C major: Cmaj7 (Imaj7) | Am7 (vi7) | Dm7 (ii7) | Bø7 (viiø7) | G7 (V7)"
  expect listed(tab, ".key:has(.numeral) .name") == "C major, A minor, C minor"
  expect listed(tab, ".wheel .numeral") == "V7, VII7, V7"

  tab.click("Hear the song")
  wait(10s)
  expect Speaker.sound.calls.map(call => call.args.frequencies.map(it => it.to_fixed(0)))
    == played + played
}

test "a seventh is a visitor if one note is missing, though its triad fits" {
  tab = open_tab("/")
  tab.click("All 36")
  play(tab, "C7")
  expect copied(tab) == "C major: C7 (visitor)"
  expect tab.attribute("Play C7", "data-tip") == "C E G B♭: V7 in F major"
  expect listed(tab, ".verdict") == "C major has no B♭, so C7 is only a visitor."
  expect listed(tab, ".key:has(.placed) .name") == "F major, F minor, D minor"
}

test "a triad and its seventh share a piece, which shows the newer of those that fit" {
  tab = open_tab("/")
  play(tab, "G C G7")
  expect shards_on(tab, "C major") == "G7 C" and shards_on(tab, "G major") == "G C"
  play(tab, "G")
  expect shards_on(tab, "C major") == "G C"
}

test "the switch swaps both drawers, and the keyboard follows it" {
  tab = open_tab("/")
  tab.click("Sevenths")
  expect listed(tab, ".own .shard-name") == "Cmaj7, Dm7, Em7, Fmaj7, G7, Am7, Bø7"
  tab.press_in("Sevenths", "6")
  expect listed(tab, ".through .shard-name") == "Gmaj7, Bm7, D7, F♯ø7"
  tab.press("0")
  tab.click("All 48")
  expect tab.count(css(".everything .mark")) == 48
  tab.click("Sevenths")
  expect tab.count(css(".everything .shard")) == 36 and tab.count(css(".everything .mark")) == 0
  tab.press("1")
  expect copied(tab) == "C major: Am7 (vi7 = ii7)\nG major: D7 (V7) | G (I)"
}

test "the switch is no step of Undo, and ends neither Redo nor playback" {
  tab = open_tab("/")
  play(tab, "C F G")
  for button in ["Undo", "Hear the song", "Sevenths"] { tab.click(button) }
  expect tab.is_visible("Stop") and tab.is_enabled("Redo")
  tab.click("Undo")
  expect listed(tab, ".song b") == "C" and tab.is_checked("Sevenths")
}

test "a reload keeps a seventh, but neither the switch nor the steps of Undo" {
  tab = open_tab("/")
  for button in ["Go to E major", "Sevenths", "Play Fmaj7"] { tab.click(button) }
  tab.reload()
  expect not tab.is_checked("Sevenths") and tab.is_disabled("Undo")
  expect copied(tab) == "C major: Fmaj7 (IVmaj7)"
}

test "a seventh is rewritten with its passage" {
  tab = open_tab("/")
  tab.type("Playing in", "G♭ major")
  play(tab, "C♭maj7")
  tab.click("Write as F♯ major")
  expect copied(tab) == "F♯ major: Bmaj7 (IVmaj7)"
}

test "a triad or its seventh counts for a step, and the chart writes what she played" {
  tab = open_tab("/")
  tab.click("Go to F major")
  play(tab, "Dm7 C Fmaj7")
  expect listed(tab, ".route h2") == "You’ve arrived in F major"
  expect copied(tab) == "C major: Dm7 (ii7 = vi7)\nF major: C (V) | Fmaj7 (Imaj7)"
}

test "a seventh that the step's key lacks doesn't count, and the tray lights the one that would" {
  tab = open_tab("/")
  for button in ["Go to G major", "Play Am", "All 36"] { tab.click(button) }
  play(tab, "Dmaj7")
  expect copied(tab) == "C major: Am (vi = ii)\nG major: Dmaj7 (visitor)"
  expect listed(tab, ".tray .cue .shard-name") == "D7" and tab.count(css(".route .done")) == 1
}
