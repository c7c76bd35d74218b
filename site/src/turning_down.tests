// "Not this chord", through the whole page.
import test_tabs { BrowserTab, css, open_tab, wait }
import ./harmony { Chord, Key }
import ./helpers { QuietSpeaker, copied, listed, open_page, play, route_steps, save_in_other_tab }
import ./song { Song }
import ./synth { Speaker }

with test_tabs, Speaker = QuietSpeaker {}

const no_other_way = "No other way is as short."

fn turn_down(tab: BrowserTab, chords: Str) {
  for name in chords.words() {
    expect listed(tab, ".route .cue .shard-name") == name
    tab.click("Not this chord")
  }
}

fn press_next(tab: BrowserTab, times: Int) {
  for _ in 0..times { tab.press("n") }
}

test "each chord that's turned down stays out, even after a reload" {
  tab = open_page(heading_for: "G major")
  expect route_steps(tab) == "Am, D7, G"
  turn_down(tab, "Am")
  expect route_steps(tab) == "C, D7, G"
  tab.reload()
  turn_down(tab, "C")
  expect route_steps(tab) == "Em, D7, G"
  expect listed(tab, ".song b") == "" and Speaker.sound.calls.is_empty()
  press_next(tab, 3)
  expect copied(tab) == "C major: Em (iii = vi)\nG major: D7 (V7) | G (I)"
}

test "the wheel, the bench, the tray and playback follow, and it's one step of Undo" {
  tab = open_page(heading_for: "D major")
  turn_down(tab, "Em")
  expect route_steps(tab) == "G, A7, D" and listed(tab, ".wheel .pivot") == "G"
  expect listed(tab, ".hovering") == "G" and listed(tab, ".tray .cue .shard-name") == "G"
  tab.click("Hear the route")
  wait(5s)
  expect Speaker.sound.calls.map(call => call.args.frequencies[0].to_fixed(0))
    == ["98", "110", "147"]
  tab.click("Undo")
  expect route_steps(tab) == "Em, A7, D"
  tab.click("Redo")
  expect route_steps(tab) == "G, A7, D"
}

test "a seventh counts for the new pivot, and the cadence can't be turned down" {
  tab = open_page(heading_for: "A minor")
  turn_down(tab, "Dm")
  expect route_steps(tab) == "F, E7, Am"
  play(tab, "Fmaj7")
  expect listed(tab, ".route .cue .shard-name") == "E7" and not tab.is_visible("Not this chord")
  expect copied(tab) == "C major: Fmaj7 (IVmaj7 = VImaj7)"
}

test "the later steps are kept, and so are those that she has played" {
  tab = open_page(heading_for: "E major")
  expect route_steps(tab) == "Em, F♯m, B7, E"
  turn_down(tab, "Em")
  expect route_steps(tab) == "G, F♯m, B7, E"
  play(tab, "G")
  turn_down(tab, "F♯m")
  expect route_steps(tab) == "G, A, B7, E" and listed(tab, ".route .done .shard-name") == "G"
  expect listed(tab, ".hovering") == "A" and listed(tab, ".label h2") == "D major, E major"
  press_next(tab, 3)
  expect copied(tab) == "C major: G (V = IV)\nD major: A (V = IV)\nE major: B7 (V7) | E (I)"
}

test "when no triad is left for the next key, the route passes through another" {
  tab = open_page(heading_for: "E major")
  turn_down(tab, "Em G")
  expect route_steps(tab) == "Dm, E, B7, E" and listed(tab, ".wheel .pivot") == "Dm, E"
  expect listed(tab, ".wheel .on-route .name") == "C major, E major, A minor"
  expect tab.attribute(css(".leg:last-of-type"), "d")
    == "M0.0 -174.0L0.0 -228.0A228.0 228.0 0 0 1 197.5 114.0L247.7 143.0"
  expect listed(tab, ".label h2") == "C major, A minor"
  press_next(tab, 4)
  expect listed(tab, ".route h2") == "You’ve arrived in E major"
  expect tab.value("Playing in") == "E major"
}

test "a chord that was turned down is heard by ear, and is back when she asks again" {
  tab = open_page(heading_for: "F major")
  turn_down(tab, "Dm")
  expect route_steps(tab) == "Am, C7, F"
  play(tab, "Dm")
  expect copied(tab) == "C major: Dm (ii)" and listed(tab, ".route .cue .shard-name") == "Am"
  tab.click("Put the route away")
  tab.click("Go to F major")
  expect route_steps(tab) == "Dm, C7, F"
}

test "another destination or key starts afresh, but the same destination doesn't" {
  tab = open_page(heading_for: "D major")
  turn_down(tab, "Em")
  tab.click("Go to D major")
  expect route_steps(tab) == "G, A7, D"
  match each("destination", "picker", "ear") {
    "destination" => for key in ["A major", "D major"] { tab.click("Go to {key}") }
    "picker" => tab.type("Playing in", "G major")
    else => play(tab, "C Bm")
  }

  expect route_steps(tab) == "Em, A7, D"
}

test "with no way left that's as short, it says so, and there's nothing to undo" {
  tab = open_page(heading_for: "D major")
  turn_down(tab, "Em")
  expect not tab.is_visible(no_other_way)
  turn_down(tab, "G G")
  expect tab.is_visible(no_other_way) and route_steps(tab) == "G, A7, D"
  tab.click("Undo")
  expect not tab.is_visible(no_other_way) and route_steps(tab) == "Em, A7, D"
}

test "once she has played a pivot, she isn't sent back to go through another key" {
  tab = open_page(heading_for: "E major")
  play(tab, "Em")
  turn_down(tab, "F♯m A")
  expect tab.is_visible(no_other_way) and route_steps(tab) == "Em, A, B7, E"
  expect tab.value("Playing in") == "D major"
}

test "a pivot can't be turned down while the route is being heard" {
  tab = open_page(heading_for: "E major")
  tab.click("Hear the route")
  expect tab.is_disabled("Not this chord")
  wait(5s)
  expect not tab.is_disabled("Not this chord")
}

test "a cleared song comes back with what was turned down" {
  tab = open_page(heading_for: "G major")
  play(tab, "F")
  turn_down(tab, "Am")
  tab.click("Clear")
  tab.reload()
  tab.click("Bring back the cleared song")
  turn_down(tab, "C")
  expect route_steps(tab) == "Em, D7, G"
}

test "two tabs turn down chords of the same route" {
  (first, second) = (open_page(heading_for: "D major"), open_tab("/"))
  turn_down(first, "Em")
  turn_down(second, "G")
  expect second.is_visible(no_other_way) and not first.is_visible(no_other_way)
  first.click("Go to E major")
  expect not second.is_visible(no_other_way) and route_steps(second) == "Em, F♯m, B7, E"
}

test "if another tab has moved on unheard, she doesn't turn down a chord that she never saw" {
  tab = open_page(heading_for: "E major")
  var song = Song {}
  song.head_for(Key { hour: 4, mode: :major })
  song.play(Chord { root: 4, quality: :minor })
  save_in_other_tab(tab, song, is_heard: false)
  turn_down(tab, "Em")
  expect route_steps(tab) == "Em, F♯m, B7, E" and not tab.is_visible(no_other_way)
}

test "the button follows its step in the order of Tab, and keeps the focus" {
  tab = open_page(heading_for: "E major")
  tab.focus("Play the next step, Em")
  for key in ["tab", "enter", "space"] { tab.press(key) }
  expect route_steps(tab) == "Dm, E, B7, E" and tab.is_focused("Not this chord")
}

test "on a phone, the button is as big as a fingertip, and its answer fits beneath it" {
  set_time_limit(120s)
  tab = open_tab("/")
  tab.resize(each(320, 390), 800)
  tab.click("Go to E major")
  play(tab, "Em")
  for _ in 0..2 { tab.tap("Not this chord") }
  [step, button, answer] = tab.bounding_boxes(css(".route li:has(.cue) > *")) else {
    panic("the step has three parts")
  }

  expect button.width >= 44.0 and button.height >= 44.0 and tab.is_visible(no_other_way)
  expect not button.overlaps(step) and not button.overlaps(answer)
  expect not tab.overflows_horizontally(css(".route"))
}

test "on a phone, the last step doesn't look like another way for the pivot" {
  set_time_limit(120s)
  tab = open_tab("/")
  tab.resize(390, 800)
  tab.click("Go to E major")
  play(tab, "Em")
  turn_down(tab, "F♯m A")
  expect route_steps(tab) == "Em, A, B7, E" and tab.is_visible(no_other_way)
  [_, pivot, _, last] = tab.bounding_boxes(css(".route li")) else panic("there are four steps")
  expect last.x >= pivot.x + pivot.width
}
