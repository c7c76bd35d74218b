import test_tabs { css, open_tab, wait }
import ./helpers { QuietSpeaker, listed, play, shards_on }
import ./synth { Speaker }

with test_tabs, Speaker = QuietSpeaker {}

test "hearing the route plays it through, and leaves the song as it was" {
  tab = open_tab("/")
  tab.click("Go to G major")
  tab.click("Hear the route")
  expect listed(tab, ".label.home h2") == "G major" and shards_on(tab, "G major") == "Am"
  wait(4s)
  basses = Speaker.sound.calls.map(call => call.args.frequencies[0].to_fixed(0))
  expect basses == ["110", "147", "98"]
  expect listed(tab, ".label.home h2") == "C major" and tab.count(css(".placed")) == 0
  expect listed(tab, ".route .cue .shard-name") == "Am"
}

test "hearing the song assembles the pots again, a chord at a time" {
  tab = open_tab("/")
  play(tab, "C Am D")
  tab.click("Hear the song")
  expect shards_on(tab, "G major") == "C"
  wait(1300ms)
  expect shards_on(tab, "G major") == "C Am" and listed(tab, ".song [aria-current=true] b") == "Am"
  tab.click("Stop")
  wait(5s)
  expect shards_on(tab, "G major") == "C Am D" and Speaker.sound.calls.size == 5
}

test "any change to the song stops a performance" {
  tab = open_tab("/")
  play(tab, "C F G")
  tab.click("Hear the song")
  (button, chords) = each(("Play Am", "C F G Am"), ("Undo", "C F"), ("Clear", ""))
  tab.click(button)
  heard = Speaker.sound.calls.size
  expect shards_on(tab, "C major") == chords
  wait(5s)
  expect Speaker.sound.calls.size == heard
}

test "Redo stops a performance too" {
  tab = open_tab("/")
  play(tab, "C F G")
  for button in ["Undo", "Hear the song", "Redo"] { tab.click(button) }
  wait(5s)
  expect shards_on(tab, "C major") == "C F G" and Speaker.sound.calls.size == 3 + 1
}

test "one performance replaces another" {
  tab = open_tab("/")
  play(tab, "C F")
  tab.click("Go to G major")
  tab.click("Hear the song")
  tab.click("Hear the route")
  wait(10s)
  expect Speaker.sound.calls.size == 2 + 1 + 3
}

test "a chord that's played in another tab stops a performance, and moves the route on" {
  (first, second) = (open_tab("/"), open_tab("/"))
  play(first, "C F")
  first.click("Go to E major")
  first.click(each("Hear the song", "Hear the route"))
  play(second, "Em")
  heard = Speaker.sound.calls.size
  expect shards_on(first, "C major") == "C F Em" and not first.is_visible("Stop")
  wait(10s)
  expect Speaker.sound.calls.size == heard and listed(first, ".route .cue .shard-name") == "F♯m"
}
