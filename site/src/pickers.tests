// Typing and arrowing in the key pickers while their lists are closed.
import test_tabs { BrowserTab, open_tab, wait }
import ./helpers { QuietSpeaker, copied, listed, play }
import ./synth { Speaker }

with test_tabs, Speaker = QuietSpeaker {}

// A letter moves the test to Chromium, which picks an option as each key is pressed.
fn press_keys(tab: BrowserTab, picker: Str, keys: Str, pause: Duration = 200ms) {
  tab.focus(picker)
  for i, key in keys.words().list() {
    if i > 0 { wait(pause) }
    tab.press(key)
  }
}

fn steps(tab: BrowserTab) -> Text { listed(tab, ".route .shard-name") }

test "typing a key to play in keeps the route, and is one step of Undo" {
  set_time_limit(120s)
  tab = open_tab("/")
  tab.click("Go to E major")

  // The M picks nothing new, so at the slower pace over a second passes between two options.
  press_keys(tab, "Playing in", "shift+e space m i n o r", pause: each(200ms, 900ms))
  expect tab.value("Playing in") == "E minor" and tab.value("Heading for") == "E major"
  expect steps(tab) == "B, B7, E"
  tab.click("Undo")
  expect tab.value("Playing in") == "C major" and steps(tab) == "Em, F♯m, B7, E"
}

test "typing the destination that she has keeps what's turned down, and is no step of Undo" {
  set_time_limit(120s)
  tab = open_tab("/")
  for button in ["Go to D major", "Not this chord"] { tab.click(button) }
  press_keys(tab, "Heading for", "shift+d space m a j o r")
  expect steps(tab) == "G, A7, D"
  tab.click("Undo")
  expect steps(tab) == "Em, A7, D"
}

test "so it is once she has crossed into it, and only its cadence is left" {
  set_time_limit(120s)
  tab = open_tab("/")
  for button in ["Go to D major", "Play Em"] { tab.click(button) }
  press_keys(tab, "Heading for", each("shift+d space m a j o r", "down up"))
  expect tab.value("Heading for") == "D major" and steps(tab) == "Em, A7, D"
  tab.click("Undo")
  expect listed(tab, ".song b") == ""
}

test "typing a destination renames no other key, and the next chord comes after it" {
  set_time_limit(120s)
  tab = open_tab("/")
  tab.type("Playing in", "G♯ minor")
  play(tab, "G♯m C♯m")
  press_keys(tab, "Heading for", "shift+c space m i n o r 1")
  if each(false, true) { tab.reload() }
  expect copied(tab) == "G♯ minor: G♯m (i) | C♯m (iv) | G♯m (i)"
  expect tab.value("Heading for") == "C minor" and tab.is_visible("Go to B major")
}

test "arrowing past the destination keeps the route, and is one step of Undo" {
  tab = open_tab("/")
  tab.click("Go to D major")
  press_keys(tab, "Playing in", "down down down down down")
  expect tab.value("Playing in") == "E major" and steps(tab) == "F♯m, A7, D"
  tab.click("Undo")
  expect tab.value("Playing in") == "C major" and steps(tab) == "Em, A7, D"
}
