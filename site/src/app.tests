import test_tabs { BrowserTab, css, open_tab, wait }

with test_tabs

test "the longest route fits a phone, with the tray in reach" {
  set_time_limit(120s)
  tab = open_tab("/")
  tab.resize(390, 800)
  tab.type("Heading for", "F♯ major")
  tab.click("Play Am")
  for part in ["html", ".route", ".tray", ".shelf"] {
    expect not tab.overflows_horizontally(css(part))
  }

  expect tab.bounding_box(css(".song")).width > 300.0
  tray_box = tab.bounding_box(css(".tray"))
  expect tray_box.y + tray_box.height <= 800.0
}

test "in a narrow window, the tray never covers the control that Tab has reached" {
  set_time_limit(120s)
  (width, height, drawer) = each((900, 600, "Nearby"), (900, 600, "All 36"), (390, 800, "Nearby"))
  tab = open_tab("/")
  tab.resize(width, height)
  tab.click("Go to F♯ major")
  tab.click("Play Am")
  tab.click(drawer)
  if each(false, true) { tab.click("Sevenths") }
  tab.focus("Playing in")
  while not tab.is_focused("Go to D minor") {
    tab.press("tab")
    if tab.count(css(".tray:focus-within")) > 0 { continue }
    expect not tab.bounding_box(css(":focus")).overlaps(tab.bounding_box(css(".tray")))
  }
}

test "a laptop shows everything at once" {
  set_time_limit(120s)
  tab = open_tab("/")
  tab.click("Go to D♯ minor")
  tab.click("Play Am")
  expect tab.bounding_box(css("main")).height <= 800.0
  for button in ["Sevenths", "All 48"] {
    tab.click(button)
    expect tab.bounding_box(css("main")).height <= 800.0
  }
}

test "on a laptop, the header's three settings are laid out alike" {
  set_time_limit(120s)
  boxes = open_tab("/").bounding_boxes(css("main > header label"))
  expect boxes.size == 3 and boxes.all(it => it.y == boxes[0].y and it.height == boxes[0].height)
}

test "a visitor's six chips fit a laptop with their other names, and don't move the tray" {
  set_time_limit(120s)
  tab = open_tab("/")
  tab.click("All 36")
  tab.type("Playing in", "E major")
  tray_box = tab.bounding_box(css(".tray"))
  tab.click("Play G♯")
  expect tab.count(css(".chip")) == 6 and not tab.overflows_horizontally(css(".others"))
  expect tab.bounding_box(css(".tray")) == tray_box
}

// Each of these lies within the window, and clear of the others.
fn expect_apart(tab: BrowserTab, selector: Str, width: Int) {
  boxes = tab.bounding_boxes(css(selector))
  expect boxes.size > 1
  for i, box in boxes {
    expect box.x >= 0.0 and box.x + box.width <= F64(width)
    expect not boxes[..i].any(it => it.overlaps(box))
  }
}

test "sixteen sevenths with the longest names can all be read in the tray, and one on the bench" {
  set_time_limit(120s)
  width = each(320, 390, 800, 1280)
  tab = open_tab("/")
  tab.resize(width, 800)
  for key in ["E♭ minor", "A♯ minor"] { tab.type("Playing in", key) }
  for button in ["Play F♯", "V in B minor", "Sevenths"] { tab.click(button) }
  wait(1s)
  expect tab.count(css(".nearby .shard")) == 16
  for parts in [".shard-name", ":is(.numeral, .notes)", ":is(h2, .controls > *)"] {
    expect_apart(tab, ".tray {parts}", width)
  }

  tab.press("3")
  wait(1s)
  expect_apart(tab, ".label .role b, .scale li, .verdict", width)
  expect not tab.overflows_horizontally(css("html"))
}

test "nothing that she might press breaks the page" {
  set_time_limit(180s)
  open_tab("/").run_random_steps(60)
}
