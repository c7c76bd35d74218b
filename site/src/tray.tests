import test_tabs { open_tab }
import ./helpers { QuietSpeaker, listed, play }
import ./synth { Speaker }

with test_tabs, Speaker = QuietSpeaker {}

test "a shared chord brings out the neighbor's shards, and one of those crosses over" {
  tab = open_tab("/")
  expect listed(tab, ".own .shard-name") == "C, Dm, Em, F, G, Am, B°"
  expect listed(tab, ".through .shard-name") == ""
  play(tab, "Dm")
  expect listed(tab, ".tray h2") == "Shards of C major, Play one to cross into F major"
  expect listed(tab, ".through .shard-name") == "Gm, B♭, E°"
  play(tab, "B♭")
  expect listed(tab, ".tray h2") == "Shards of F major"
  expect listed(tab, ".own .notes") == "F A C, G B♭ D, A C E, B♭ D F, C E G, D F A, E G B♭"
}
