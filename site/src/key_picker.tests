// Typing and arrowing in the key pickers while their lists are closed.
import test_tabs { BrowserTab, open_tab, wait }
import ./helpers {
  QuietSpeaker, copied, listed, open_saved, play, route_steps, save_in_other_tab, save_text,
}
import ./song { Song }
import ./spelling { WrittenKey }
import ./synth { Speaker }

with test_tabs, Speaker = QuietSpeaker {}

// A letter moves the test to Chromium, which picks an option as each key is pressed.
fn press_keys(tab: BrowserTab, picker: Str, keys: Str, pause: Duration = 200ms) {
  tab.focus(picker)
  for i, key in keys.words().list() {
    if i > 0 { wait(pause) }
    tab.press(key)
  }
}

test "typing a key to play in keeps the route, and is one step of Undo" {
  set_time_limit(120s)
  tab = open_tab("/")
  tab.click("Go to E major")

  // The M picks nothing new, so at the slower pace over a second passes between two options.
  press_keys(tab, "Playing in", "shift+e space m i n o r", pause: each(200ms, 900ms))
  expect tab.value("Playing in") == "E minor" and tab.value("Heading for") == "E major"
  expect route_steps(tab) == "B, B7, E"
  tab.click("Undo")
  expect tab.value("Playing in") == "C major" and route_steps(tab) == "Em, F♯m, B7, E"
}

test "typing the destination that she has keeps what's turned down, and is no step of Undo" {
  set_time_limit(120s)
  tab = open_tab("/")
  for button in ["Go to D major", "Not this chord"] { tab.click(button) }
  press_keys(tab, "Heading for", "shift+d space m a j o r")
  expect route_steps(tab) == "G, A7, D"
  tab.click("Undo")
  expect route_steps(tab) == "Em, A7, D"
}

test "so it is once she has crossed into it, and only its cadence is left" {
  set_time_limit(120s)
  tab = open_tab("/")
  for button in ["Go to D major", "Play Em"] { tab.click(button) }
  press_keys(tab, "Heading for", each("shift+d space m a j o r", "down up"))
  expect tab.value("Heading for") == "D major" and route_steps(tab) == "Em, A7, D"
  tab.click("Undo")
  expect listed(tab, ".song b") == ""
}

test "typing a destination renames no other key, and the next chord comes after it" {
  set_time_limit(120s)
  tab = open_tab("/")
  tab.type("Playing in", "G♯ minor")
  play(tab, "G♯m C♯m")
  press_keys(tab, "Heading for", "shift+c space m i n o r 1")
  if each(false, true) { tab.reload() }
  expect copied(tab) == "G♯ minor: G♯m (i) | C♯m (iv) | G♯m (i)"
  expect tab.value("Heading for") == "C minor" and tab.is_visible("Go to B major")
}

test "arrowing past the destination keeps the route, and is one step of Undo" {
  tab = open_tab("/")
  tab.click("Go to D major")
  press_keys(tab, "Playing in", "down down down down down")
  expect tab.value("Playing in") == "E major" and route_steps(tab) == "F♯m, A7, D"
  tab.click("Undo")
  expect tab.value("Playing in") == "C major" and route_steps(tab) == "Em, A7, D"
}

test "Home and then End are one choice, and the key that she passed renames no pot" {
  set_time_limit(120s)
  tab = open_tab("/")
  tab.press_in("Playing in", "home")
  expect tab.value("Playing in") == "C♭ major"
  tab.press("end")
  expect tab.value("Playing in") == "B minor" and tab.is_visible("Go to B major")
  tab.click("Undo")
  expect tab.value("Playing in") == "C major" and tab.is_disabled("Undo")
}

test "“Heading for” skips the key that she's in" {
  set_time_limit(120s)
  tab = open_tab("/")
  press_keys(tab, "Heading for", "shift+c space m a j o r")
  expect tab.value("Playing in") == "C major" and tab.value("Heading for") == "C minor"
  expect route_steps(tab) == "G, G7, Cm"
}

test "picking “Nowhere yet” puts a route away halfway, as one step of Undo" {
  tab = open_tab("/")
  for button in ["Go to E major", "Play Em"] { tab.click(button) }
  tab.type("Heading for", "Nowhere yet")
  expect listed(tab, ".route h2") == "Stuck in D major?" and copied(tab) == "C major: Em (iii = ii)"
  tab.click("Undo")
  expect listed(tab, ".route .cue .shard-name") == "F♯m"
}

fn undo(tab: BrowserTab, picker: Str) -> Text {
  tab.press("ctrl+z")
  tab.value(picker)
}

test "keys that are more than a second apart are separate choices" {
  tab = open_tab("/")
  press_keys(tab, "Playing in", "down down down", pause: 1100ms)
  for key in ["D♭ major", "C♯ major", "C major"] { expect undo(tab, "Playing in") == key }
}

test "a chord, the open list or the other picker ends a choice at once" {
  tab = open_tab("/")
  press_keys(tab, "Playing in", "down down 1 down down")
  tab.type("Playing in", "A major")
  press_keys(tab, "Playing in", "up up")
  press_keys(tab, "Heading for", "down down")
  expect tab.value("Heading for") == "C major" and undo(tab, "Heading for") == ""
  for key in ["A major", "E♭ major", "D♭ major"] { expect undo(tab, "Playing in") == key }
  expect listed(tab, ".song b") == "D♭"
  expect undo(tab, "Playing in") == "D♭ major" and listed(tab, ".song b") == ""
  expect undo(tab, "Playing in") == "C major" and tab.is_disabled("Undo")
}

test "a pick from the open list is a choice by itself, even while a chord's key is still down" {
  tab = open_tab("/")
  tab.focus("Playing in")
  tab.key_down("1")
  tab.type("Playing in", "A major")
  tab.press("down")
  expect undo(tab, "Playing in") == "A major"
}

test "coming back to “Nowhere yet” leaves a route that she has finished on show" {
  tab = open_tab("/")
  tab.click("Go to G major")
  play(tab, "Am D G")
  press_keys(tab, "Heading for", "down up")
  expect listed(tab, ".route h2") == "You’ve arrived in G major"
}

test "a chord that another tab plays between two arrows isn't lost" {
  tab = open_tab("/")
  press_keys(tab, "Playing in", "down")
  var other = Song {}
  other.play(other.bench.home.role(3).chord())
  save_in_other_tab(tab, other, is_heard: each(false, true))
  for key in ["down", "ctrl+z", "ctrl+z"] { tab.press(key) }
  expect listed(tab, ".song b") == "F" and tab.value("Playing in") == "C major"
}

type Arrow = up | down
type Arrows = List<Arrow> where 2 <= it.size <= 6

// All that a choice can leave behind.
fn traces(tab: BrowserTab) -> (Text?, List<Bool>) {
  (
    tab.stored(:unsent, "song"),
    [tab.is_disabled("Undo"), tab.is_disabled("Redo"), tab.is_visible("No other way is as short.")],
  )
}

test "wherever the arrows stop, it's as if she had chosen that key directly" (
  home: WrittenKey,
  to: WrittenKey,
  steps_played: u8,
  is_destination: Bool,
  arrows: Arrows,
) {
  set_time_limit(120s)
  var song = Song {}
  song.jump_to(home.key())
  song.head_for(to.key())
  for name in [to, home] { song.spelling.adopt(name) }
  for _ in 0..steps_played % 4 {
    if song.cue() is some(step) { song.play(step.role.chord()) }
  }

  save = save_text(song)
  (arrowed, direct) = (open_saved(save, :local, "arrowed"), open_saved(save, :local, "direct"))
  for tab in [arrowed, direct] {
    // This leaves her something to redo, or else a pivot that's turned down.
    for key in ["1", "ctrl+z"] { tab.press(key) }
    if song.next_pivot() is not none { tab.click("Not this chord") }
  }

  picker: Str = if is_destination { "Heading for" } else { "Playing in" }
  press_keys(arrowed, picker, arrows.map(it => Text(it.name)).join(" "), pause: 900ms)
  stop = arrowed.value(picker)
  if stop != direct.value(picker) {
    direct.type(picker, if stop == "" { "Nowhere yet" } else { stop })
  }

  expect traces(arrowed) == traces(direct)
  for tab in [arrowed, direct] { tab.press("ctrl+z") }
  expect traces(arrowed) == traces(direct)
}
