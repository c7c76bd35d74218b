import test_tabs { BoundingBox, BrowserTab, css, open_tab, wait }
import ./helpers { QuietSpeaker, copied, listed, play, route_steps, shards_on }
import ./synth { Speaker }

with test_tabs, Speaker = QuietSpeaker {}

test "README.md's first song goes as it says" {
  tab = open_tab("/")
  play(tab, "C Am")
  expect listed(tab, ".label h2, .role b") == "C major, vi, G major, ii"
  play(tab, "D")
  tab.click("Go to A major")
  expect route_steps(tab) == "Bm, E7, A"
  uses_keyboard = each(false, true)
  for _ in 0..3 {
    if uses_keyboard { tab.press("n") } else { tab.click(css(".route .cue")) }
  }

  expect copied(tab) == """
    C major: C (I) | Am (vi = ii)
    G major: D (V) | Bm (iii = ii)
    A major: E7 (V7) | A (I)
    """
}

test "the chart marks each pivot, whether it was found by ear or by a route" {
  tab = open_tab("/")
  play(tab, "C Am D G")
  tab.click("Go to A major")
  play(tab, "Bm E A")
  expect listed(tab, ".song h2") == "C major, G major, A major"
  expect listed(tab, ".song b") == "C, Am, D, G, Bm, E, A"
  expect listed(tab, ".song small") == "I, vi = ii, V, I, iii = ii, V, I"
  expect copied(tab) == """
    C major: C (I) | Am (vi = ii)
    G major: D (V) | G (I) | Bm (iii = ii)
    A major: E (V) | A (I)
    """
}

test "a visitor isn't marked as a pivot, even if she then picks a key that it fits" {
  tab = open_tab("/")
  tab.click("All 36")
  play(tab, "Am D E")
  tab.type("Playing in", "A major")
  play(tab, "A")
  expect listed(tab, ".song small") == "vi = ii, V, visitor, I"
  expect listed(tab, ".song .turning b") == "Am"
}

test "a route's pivot gives its role in the key that she goes on in, wherever the route led" {
  tab = open_tab("/")
  tab.click("Go to D major")
  play(tab, "Em")
  expect listed(tab, ".song small") == "iii = ii"

  (key, chord, written) = each(
    ("A major", "A", "C major: Em (iii)\nA major: A (I)"),
    ("A major", "", "C major: Em (iii)"),
    ("G major", "C", "C major: Em (iii = vi)\nG major: C (IV)"),
    ("C major", "F", "C major: Em (iii) | F (IV)"),
  )
  tab.type("Playing in", key)
  play(tab, chord)
  expect copied(tab) == written
}

test "a route's pivot gives its role in a key that she then crosses into by ear" {
  tab = open_tab("/")
  tab.click("Go to D major")
  play(tab, "Em")
  tab.click("vi in G major")
  play(tab, "C")
  expect listed(tab, ".song h2") == "C major, G major"
  expect listed(tab, ".song small") == "iii = vi, IV"
}

test "undoing a pivot goes back to the old key and the old place on the route" {
  tab = open_tab("/")
  expect tab.is_disabled("Undo") and tab.is_disabled("Copy") and tab.is_disabled("Clear")
  tab.click("Go to E major")
  play(tab, "Em")
  tab.click("Undo")
  expect tab.value("Playing in") == "C major"
  expect listed(tab, ".tray .cue .shard-name") == "Em" and shards_on(tab, "D major") == ""
}

test "Redo brings back the undone steps one at a time, until a new change" {
  tab = open_tab("/")
  play(tab, "C F G")
  expect tab.is_disabled("Redo")
  for button in ["Undo", "Undo", "Redo"] { tab.click(button) }
  expect listed(tab, ".song b") == "C, F"

  // Neither of these changes the song.
  tab.click("Go to C major")
  tab.type("Sound", "Plucked strings")
  tab.click("Redo")
  expect listed(tab, ".song b") == "C, F, G" and tab.is_disabled("Redo")
  tab.click("Undo")
  play(tab, "Am")
  expect listed(tab, ".song b") == "C, F, Am" and tab.is_disabled("Redo")
}

test "a pivot that's redone is saved, with its key and its place on the route" {
  tab = open_tab("/")
  for button in ["Go to D major", "Play Em", "Undo", "Redo"] { tab.click(button) }
  tab.reload()
  expect listed(tab, ".song b, .song small") == "Em, iii = ii"
  expect tab.value("Playing in") == "D major" and tab.is_visible("Play the next step, A7")
}

test "Undo reaches 200 steps" {
  set_time_limit(240s)
  tab = open_tab("/")
  play(tab, "F")
  for key in ["1", "ctrl+z"] {
    for _ in 0..200 { tab.press(key) }
  }

  expect copied(tab) == "C major: F (IV)" and tab.is_disabled("Undo")
}

test "clearing empties the pots and keeps the key, and can be undone" {
  tab = open_tab("/")
  play(tab, "Am D")
  tab.click("Clear")
  expect tab.count(css(".placed")) == 0 and tab.value("Playing in") == "G major"
  tab.click("Undo")
  expect listed(tab, ".song b") == "Am, D"
}

const bring_back = "Bring back the cleared song"

test "a cleared song comes back after a reload, with its key and route, as one step of Undo" {
  tab = open_tab("/")
  expect not tab.is_visible(bring_back)
  for button in ["Go to D major", "Play Em", "Undo", "Redo", "Clear"] { tab.click(button) }
  tab.reload()
  tab.click(bring_back)
  expect listed(tab, ".song b, .song small") == "Em, iii = ii" and not tab.is_visible(bring_back)
  expect tab.value("Playing in") == "D major" and tab.is_visible("Play the next step, A7")
  tab.click("Undo")
  expect listed(tab, ".song b") == "" and tab.is_visible(bring_back)
}

test "a long chart scrolls to its newest chord, and to the one that's sounding" {
  set_time_limit(120s)
  tab = open_tab("/")
  play(tab, "C Am F G ".repeat(6))
  frame = tab.bounding_box(css(".song"))
  expect tab.bounding_box(css("#chord-0")).x < frame.x
  expect tab.bounding_box(css("#chord-23")).x < frame.x + frame.width
  tab.click("Hear the song")
  expect tab.bounding_box(css("#chord-0")).x > frame.x
}

data RefusingCopier {}

RefusingCopier is Copier {
  fn write(self, _text: Str) -> Copier.write { :refused }
}

test "if the browser won't copy, a notice says so for five seconds"
    with Copier = RefusingCopier {} {
  tab = open_tab("/")
  for button in ["Play C", "Copy"] { tab.click(button) }
  wait(4900ms)
  expect listed(tab, ".notice") == "This browser wouldn’t copy it."
  wait(100ms)
  expect listed(tab, ".notice") == ""
}

const copied_notice = "Copied the chord chart."

fn notice_box(tab: BrowserTab) -> BoundingBox {
  tab.bounding_box(css("main :not(:has(*))", text: copied_notice))
}

test "on a laptop, Undo can be seen and pressed while the notice of a copy shows" {
  set_time_limit(120s)
  tab = open_tab("/")
  tab.resize(1280, 720)
  play(tab, "C")
  tab.click("Copy")
  wait(1s)
  expect not notice_box(tab).overlaps(tab.bounding_box("Undo"))
  tab.click("Undo")
  expect listed(tab, ".song b") == "" and tab.is_visible(copied_notice)
  wait(5s)
  expect not tab.is_visible(copied_notice)
}

test "in any window, that notice is in sight, and neither covers a control nor moves one" {
  set_time_limit(120s)
  (width, height) = each((320, 640), (390, 844), (800, 600), (1000, 600), (1280, 720), (1920, 1200))
  tab = open_tab("/")
  tab.resize(width, height)
  tab.type("Playing in", "F♯ major")
  tab.click("Go to C major")
  play(tab, "F♯")
  tab.focus("Copy")
  wait(1s)
  controls = tab.bounding_boxes(css("button:not(.hovering), select, input"))
  tab.press("enter")
  wait(1s)
  box = notice_box(tab)
  expect controls.filter(it => it.overlaps(box)) == []
  expect tab.bounding_boxes(css("button:not(.hovering), select, input")) == controls
  expect box.x >= 0.0 and box.x + box.width <= F64(width)
  expect box.y >= 0.0 and box.y + box.height <= F64(height)
}
