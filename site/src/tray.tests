import test_tabs { css, open_tab }
import ./helpers { QuietSpeaker, listed, play, shards_on }
import ./synth { Speaker }

with test_tabs, Speaker = QuietSpeaker {}

test "a shared chord brings out the neighbor's shards, and one of those crosses over" {
  tab = open_tab("/")
  expect listed(tab, ".own .shard-name") == "C, Dm, Em, F, G, Am, B°"
  expect listed(tab, ".through .shard-name") == ""
  play(tab, "Dm")
  expect listed(tab, ".tray h2") == "Shards of C major, Play one to cross into F major"
  expect listed(tab, ".through .shard-name") == "Gm, B♭, E°"
  play(tab, "B♭")
  expect listed(tab, ".tray h2") == "Shards of F major"
  expect listed(tab, ".own .notes") == "F A C, G B♭ D, A C E, B♭ D F, C E G, D F A, E G B♭"
}

test "any chord can be played, and a foreign one joins only the pots that it fits" {
  tab = open_tab("/")
  tab.click("All 36")
  expect tab.count(css(".everything .shard")) == 36
  expect listed(tab, ".everything .shard:not(.foreign)") == "F, C, G, Dm, Am, Em, B°"
  play(tab, "C E")
  expect shards_on(tab, "C major") == "C" and shards_on(tab, "A major") == "E"
  expect listed(tab, ".verdict") == "C major has no G♯, so E is only a visitor."
  play(tab, "A♭")
  expect listed(tab, ".verdict") == "C major has no A♭ or E♭, so A♭ is only a visitor."
  expect listed(tab, ".song small") == "I, visitor, visitor"
  expect tab.value("Playing in") == "C major"
}

test "the notes under the shards follow the chosen name of the key" {
  tab = open_tab("/")
  tab.type("Playing in", "G♭ major")
  expect listed(tab, ".own .notes")
    == "G♭ B♭ D♭, A♭ C♭ E♭, B♭ D♭ F, C♭ E♭ G♭, D♭ F A♭, E♭ G♭ B♭, F A♭ C♭"
  tab.type("Playing in", "F♯ major")
  expect listed(tab, ".own .notes")
    == "F♯ A♯ C♯, G♯ B D♯, A♯ C♯ E♯, B D♯ F♯, C♯ E♯ G♯, D♯ F♯ A♯, E♯ G♯ B"
}

test "a relative key has no shards to cross over on, so the tray sends her to its pot" {
  tab = open_tab("/")
  tab.type("Playing in", "A minor")
  play(tab, "B°")
  expect listed(tab, ".through") == "C major has no other shards. Choose its pot to move there."
  tab.click("Go to C major")
  expect listed(tab, ".step .shard-name, .step small:not(.role-line)")
    == "Dm, G7, leads home, C, home"
}
