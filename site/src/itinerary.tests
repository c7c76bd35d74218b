import test_tabs { css, open_tab }
import ./helpers { QuietSpeaker, copied, listed, play, route_steps }
import ./synth { Speaker }

with test_tabs, Speaker = QuietSpeaker {}

test "choosing a distant pot lights a route, and playing it arrives there" {
  tab = open_tab("/")
  tab.click("Go to E major")
  expect listed(tab, ".route hgroup")
    == "The way to E major 2 key changes from C major, the fewest possible"
  expect route_steps(tab) == "Em, F♯m, B7, E"
  expect listed(tab, ".role-line")
    == "iii in C major, ii in D major, iii in D major, ii in E major, V7 in E major, I in E major"
  expect listed(tab, ".wheel .on-route .name") == "C major, D major, E major"
  expect listed(tab, ".wheel .pivot") == "Em, F♯m"
  expect tab.attribute(css(".leg:first-of-type"), "d")
    == "M0.0 -286.0L0.0 -228.0A228.0 228.0 0 0 1 197.5 -114.0L247.7 -143.0"

  for name in ["Em", "F♯m", "B", "E"] {
    expect listed(tab, ".route h2") == "The way to E major"
    expect listed(tab, ".tray .cue .shard-name") == name
    play(tab, name)
  }

  expect listed(tab, ".route h2") == "You’ve arrived in E major"
  expect listed(tab, ".wheel .home .name") == "E major"
  expect tab.count(css(".cue")) == 0
}

test "a pivot between sharps and flats is given both its names" {
  tab = open_tab("/")
  tab.type("Playing in", "B major")
  tab.type("Heading for", "D♭ major")
  expect tab.texts(css(".role-line"))[1] == "ii in D♭ major, as E♭m"
  expect listed(tab, ".wheel .pivot") == "D♯m"
  tab.click("Play the next step, D♯m")
  expect listed(tab, ".standing .shard-name") == "D♯m, E♭m"
  expect listed(tab, ".verdict")
    == "D♯m, also written E♭m, fits both pots. You’ve crossed into D♭ major."
}

test "a key with two names goes by the one that she chose" {
  tab = open_tab("/")
  tab.type("Playing in", "E♭ minor")
  expect listed(tab, ".own .shard-name") == "E♭m, F°, G♭, A♭m, B♭m, C♭, D♭, B♭"
  expect tab.is_visible("Go to G♭ major")
  tab.type("Playing in", "D♯ minor")
  expect listed(tab, ".own .shard-name") == "D♯m, E♯°, F♯, G♯m, A♯m, B, C♯, A♯"
}

test "a step that's pressed out of turn is heard, and nothing more" {
  tab = open_tab("/")
  tab.click("Go to E major")
  tab.click("Listen to B7")
  expect Speaker.sound.calls.size == 1 and tab.count(css(".placed")) == 0
  expect Speaker.sound.calls[0].args.frequencies.map(it => it.to_fixed(0))
    == ["123", "220", "247", "311", "370"]
  expect listed(tab, ".route .cue .shard-name") == "Em"
}

test "a route can be changed or put away halfway" {
  tab = open_tab("/")
  tab.click("Go to E major")
  play(tab, "Em")
  tab.click("Go to E major")
  expect listed(tab, ".route .done .shard-name") == "Em"
  tab.click("Go to F major")
  expect route_steps(tab) == "Em, Dm, C7, F"
  expect tab.value("Heading for") == "F major"
  tab.click("Put the route away")
  expect listed(tab, ".route h2") == "Stuck in D major?" and tab.count(css(".leg")) == 0
}

test "picking another key to play in finds the route from there" {
  tab = open_tab("/")
  tab.click("Go to E major")
  tab.type("Playing in", "A major")
  expect route_steps(tab) == "F♯m, B7, E"
  tab.type("Playing in", "E major")
  expect listed(tab, ".route h2") == "Stuck in E major?"
}

test "the suggestions go where they say" {
  tab = open_tab("/")
  expect listed(tab, ".suggestion b") == "D major, D♭ major, C minor, F♯ major"
  tab.type("Playing in", "E minor")
  expect listed(tab, ".suggestion b") == "F♯ minor, F minor, E major, B♭ minor"
  tab.click("Brighten it: E major")
  expect listed(tab, ".route h2") == "The way to E major"
}

test "reaching the destination by ear leaves only the cadence" {
  tab = open_tab("/")
  tab.click("Go to G major")
  play(tab, "C Bm")
  expect listed(tab, ".route hgroup p") == "You’re through. Now make it feel like home."
  expect route_steps(tab) == "D7, G"
}

test "a new route closes a way that was open by ear" {
  tab = open_tab("/")
  play(tab, "C Am")
  for button in ["Go to G major", "All 36", "Play D"] { tab.click(button) }
  expect copied(tab) == "C major: C (I) | Am (vi) | D (visitor)"
  expect tab.value("Playing in") == "C major" and route_steps(tab) == "Am, D7, G"
}

test "a route toward the flats is drawn counterclockwise, and ends on the inner ring" {
  tab = open_tab("/")
  tab.click("Go to D minor")
  expect tab.attribute(css(".leg"), "d")
    == "M0.0 -286.0L0.0 -228.0A228.0 228.0 0 0 0 -114.0 -197.5L-87.0 -150.7"
}

test "at any width the steps are in one row, in order, and each keeps its words to itself" {
  set_time_limit(120s)
  tab = open_tab("/")
  tab.resize(each(305, 390, 600, 800, 1000, 1920), 800)

  // This route has the longest labels, with a second name for its pivots.
  tab.type("Playing in", "C♯ major")
  tab.type("Heading for", "G major")
  for step in 1..=2 {
    while not tab.is_visible("No other way is as short.") { tab.click("Not this chord") }
    columns = tab.bounding_boxes(css(".route li"))
    expect columns.size == 4
    for i in 1..4 {
      expect columns[i].y == columns[0].y
        and columns[i].x + 0.1 >= columns[i - 1].x + columns[i - 1].width
    }

    for i in 1..=4 {
      expect not tab.overflows_horizontally(css(".route li:nth-child({i}) .step"))
    }

    expect not tab.overflows_horizontally(css(".route"))
    if step == 1 { tab.press("n") }
  }
}
