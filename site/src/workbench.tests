import test_tabs { css, open_tab }
import ./helpers { QuietSpeaker, listed, play }
import ./synth { Speaker }

with test_tabs, Speaker = QuietSpeaker {}

test "a shard that fits two pots hovers between them with its role in each" {
  tab = open_tab("/")
  play(tab, "Am")
  expect listed(tab, ".hovering.twice") == "Am"
  expect listed(tab, ".label h2") == "C major, G major"
  expect listed(tab, ".role") == "vi submediant, ii supertonic"
  expect listed(tab, ".scale") == "C D E F G A B, G A B C D E F♯"
  expect listed(tab, ".sounding") == "C, E, A, A, C, E"
  expect listed(tab, ".verdict") == "Am fits both pots, so it opens a way to G major."
  expect tab.count(css(".socket")) == 2
}

test "a shard that only the new key has stays off the old pot" {
  tab = open_tab("/")
  play(tab, "F G D")
  expect listed(tab, ".role") == "doesn’t fit, V dominant"
  expect listed(tab, ".label.home h2") == "G major"
  expect listed(tab, ".standing .shard-name") == "F, G, G, D"
  expect listed(tab, ".verdict") == "C major has no F♯, so D settles you in G major."
  expect tab.count(css(".socket")) == 1 and tab.count(css(".twice")) == 0
}

test "any other key that the shard fits can be put on the bench" {
  tab = open_tab("/")
  tab.click("Play the hovering C")
  expect listed(tab, ".others button")
    == "V in F major, III in A minor, VI in E minor, V in F minor, VII in D minor"
  tab.click("VII in D minor")
  expect listed(tab, ".role") == "I tonic, VII subtonic"
  play(tab, "Gm")
  expect listed(tab, ".label.home h2") == "D minor"
}

test "the hovering shard plays itself, whether it's a route's pivot or the last chord" {
  tab = open_tab("/")
  tab.click("Go to E major")
  tab.click("Play the hovering Em")
  play(tab, "Bm")
  tab.click("Play the hovering Bm")
  expect listed(tab, ".song b") == "Em, Bm, Bm" and tab.value("Playing in") == "D major"
}

test "the bench still tells the truth about the shard that has just crossed over" {
  tab = open_tab("/")
  play(tab, "G D")
  tab.click("IV in A major")
  expect listed(tab, ".verdict") == "D fits both pots, so it opens a way to A major."
}

test "the shard on offer still fits both pots after a route is put away unplayed" {
  tab = open_tab("/")
  tab.click("Go to E major")
  expect listed(tab, ".hovering.twice") == "Em"
  tab.click(each("Put the route away", "Go to C major"))
  expect listed(tab, ".hovering.twice") == "C"
}

test "a cadence isn't called a visitor, even after other chords have changed the neighbor" {
  tab = open_tab("/")
  tab.click("Go to G major")
  play(tab, "Am Bm C D")
  expect listed(tab, ".verdict") == "C major has no F♯, so D settles you in G major."
}

test "another key that writes the shard differently says so" {
  tab = open_tab("/")
  tab.type("Playing in", "D♭ major")
  play(tab, "B♭m")
  expect listed(tab, ".others button")
    == "iii in F♯ major, as A♯m, v in D♯ minor, as A♯m, i in B♭ minor, iv in F minor"
}
