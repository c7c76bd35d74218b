import test_tabs { css, open_tab }
import ./helpers { QuietSpeaker, listed, play, shards_on }
import ./synth { Speaker }

with test_tabs, Speaker = QuietSpeaker {}

test "every key starts as an empty pot" {
  tab = open_tab("/")
  expect listed(tab, ".wheel .major .name").replace(" major", "")
    == "C, G, D, A, E, B, F♯, D♭, A♭, E♭, B♭, F"
  expect listed(tab, ".wheel .minor .name").replace(" minor", "")
    == "A, E, B, F♯, C♯, G♯, D♯, B♭, F, C, G, D"
  expect tab.count(css(".placed")) == 0
}

test "chords assemble on the pots that they belong to, and on no others" {
  tab = open_tab("/")
  play(tab, "C F G Am")
  expect shards_on(tab, "C major") == "C F G Am"
  expect shards_on(tab, "E minor") == "C G Am"
  expect shards_on(tab, "D major") == "G"
  expect shards_on(tab, "B♭ major") == "F"
  expect shards_on(tab, "A major") == ""
  expect tab.count(css(".wheel .placed")) == 24
}

test "each pot that the last chord fits shows its role there" {
  tab = open_tab("/")
  play(tab, "Em")
  expect listed(tab, ".wheel .key:has(.numeral) .name")
    == "C major, G major, D major, A minor, E minor, B minor"
  expect listed(tab, ".wheel .numeral") == "iii, vi, ii, v, i, iv"
}

test "the pivot tags follow the chosen name of the key that they leave" {
  (key, tags) = each(("F♯ major", "A♯m, Cm"), ("G♭ major", "B♭m, Cm"))
  tab = open_tab("/")
  tab.type("Playing in", key)
  tab.click("Go to B♭ major")
  expect listed(tab, ".wheel .pivot") == tags
}
