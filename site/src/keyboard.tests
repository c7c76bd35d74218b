import test_tabs { BrowserTab, css, open_tab, role, wait }
import ./bench { Bench }
import ./harmony { all_keys }
import ./helpers { QuietSpeaker, all_written_keys, listed }
import ./synth { Instrument, Speaker }

with test_tabs, Speaker = QuietSpeaker {}

test "the number row plays the tray, and follows it into a new key" {
  tab = open_tab("/")
  for digit in ["9", "1", "6", "9", "1"] { tab.press(digit) }
  expect listed(tab, ".song b") == "C, Am, D, G"
}

test "the keys work straight after picking a destination" {
  tab = open_tab("/")
  tab.type("Heading for", "B♭ major")
  for _ in 0..5 { tab.press_in("Heading for", "n") }
  expect listed(tab, ".song b") == "Dm, F7, B♭"
  tab.press("ctrl+z")
  expect listed(tab, ".song b") == "Dm, F7"
}

// `tab.type` picks an option without pressing any keys. This leaves out ♯ and ♭, which no keyboard
// has, and spaces, which would open the list if the machine were slow.
fn spell_out(tab: BrowserTab, name: Str) {
  for letter in name.lower_ascii().chars {
    if letter is not 'a'..='z' | '0'..='9' { continue }
    tab.press("{letter}")
    wait(300ms)
  }
}

test "typing a key's name in a picker chooses it, and plays nothing" {
  set_time_limit(120s)
  tab = open_tab("/")

  // Asking for a size moves the test to Chromium, where typing picks an option.
  expect tab.bounding_box(css(".tray")).width > 0.0
  tab.focus("Heading for")
  for key in "e space m i n o r".words() { tab.press(key) }
  expect listed(tab, ".song b") == "" and Speaker.sound.calls.is_empty()
  expect tab.value("Playing in") == "C major" and tab.value("Heading for") == "E minor"
}

test "no name in any picker sets off a shortcut as it's typed, and the shortcuts work afterward" {
  set_time_limit(120s)
  keys = all_written_keys.map(key => key.name())
  sounds = Instrument.all.map(it => Text(it.label))
  (picker, names) = each(("Playing in", keys), ("Heading for", keys), ("Sound", sounds))

  // With a song and a route, each shortcut would make a sound.
  tab = open_tab("/")
  tab.press("1")
  tab.click("Go to E major")
  tab.focus(picker)
  for name in names {
    spell_out(tab, name)
    expect Speaker.sound.calls.size == 1
    wait(2s)
  }

  tab.press("s")
  expect Speaker.sound.calls.size == 2

  // A number is in no name, so it needn't wait.
  spell_out(tab, "a1")
  expect tab.count(css(".song b")) == 2
}

test "a key that's held down plays once" {
  tab = open_tab("/")
  tab.key_down("4")
  tab.key_repeat("4")
  tab.key_up("4")
  expect listed(tab, ".song b") == "F"
}

test "Ctrl+Shift+Z brings back what Ctrl+Z took, in a picker too, and both go on while held" {
  tab = open_tab("/")
  for digit in ["1", "4", "5"] { tab.press(digit) }
  if each(false, true) { tab.focus("Playing in") }
  for (held, chart) in [("ctrl", "C"), ("shift", "C, F, G")] {
    tab.key_down(held)
    tab.key_down("z")
    tab.key_repeat("z")
    tab.key_up("z")
    expect listed(tab, ".song b") == chart
  }
}

test "the farthest neighbor's last shard has a key too" {
  tab = open_tab("/")
  tab.press("3")
  tab.click("ii in D major")
  tab.press("=")
  expect listed(tab, ".song b") == "Em, C♯°"
  for button in ["Undo", "Sevenths"] { tab.click(button) }
  tab.press("[")
  expect listed(tab, ".song b") == "Em, C♯ø7"
}

test "no bench has more ways through than there are keys for them" {
  for held in all_keys.flat_map(key => key.roles()) {
    for neighbor in all_keys {
      for has_seventh in [false, true] {
        ways = Bench { home: held.key, neighbor, held }.ways_through(has_seventh)
        expect ways.size <= crossing_keys.size
      }
    }
  }
}

test "nothing is played behind the help" {
  tab = open_tab("/")
  tab.click("How it works")
  expect tab.is_visible(role(:dialog))
  tab.press("1")
  tab.click("Back to the pots")
  tab.press("2")
  expect listed(tab, ".song b") == "Dm"
}

test "R plays the route and S the song, if there is one" {
  tab = open_tab("/")
  for letter in ["r", "s"] { tab.press(letter) }
  expect Speaker.sound.calls.is_empty() and not tab.is_visible("Stop")
  tab.press("4")
  tab.click("Go to G major")
  tab.press("r")
  expect listed(tab, ".hovering") == "Am" and tab.is_visible("Stop")
  tab.press("s")
  expect listed(tab, ".hovering") == "F"
}
