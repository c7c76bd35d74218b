import test_tabs { css, open_tab }

with test_tabs

test "the longest route fits a phone, with the tray in reach" {
  set_time_limit(120s)
  tab = open_tab("/")
  tab.resize(390, 800)
  tab.type("Heading for", "F♯ major")
  tab.click("Play Em")
  for part in ["html", ".route", ".tray", ".shelf"] {
    expect not tab.overflows_horizontally(css(part))
  }

  expect tab.bounding_box(css(".song")).width > 300.0
  tray_box = tab.bounding_box(css(".tray"))
  expect tray_box.y + tray_box.height <= 800.0
}

test "a laptop shows everything at once" {
  set_time_limit(120s)
  tab = open_tab("/")
  tab.click("Go to B♭ minor")
  tab.click("Play Dm")
  expect tab.bounding_box(css("main")).height <= 800.0
}

test "a visitor's five chips fit a laptop with their other names, and don't move the tray" {
  set_time_limit(120s)
  tab = open_tab("/")
  tab.click("All 36")
  tab.type("Playing in", "C♯ minor")
  tray_box = tab.bounding_box(css(".tray"))
  tab.click("Play G♯")
  expect tab.count(css(".chip")) == 5 and not tab.overflows_horizontally(css(".others"))
  expect tab.bounding_box(css(".tray")) == tray_box
}

test "nothing that she might press breaks the page" {
  set_time_limit(180s)
  open_tab("/").run_random_steps(60)
}
