// What's drawn for a shard, which could be wrong even where its name is right.
import test_tabs { BrowserTab, css, open_tab }
import ./helpers {
  QuietSpeaker, all_sevenths, all_triads, chord_drawn, chords_drawn_on, drawing_of, listed, look_of,
  play,
}
import ./spelling_model
import ./synth { Speaker }

with test_tabs, Speaker = QuietSpeaker {}

expect Set.of(all_triads.map(look_of)).size == 36

// In C major, with nothing played before it, so that it doesn't change the key.
fn play_alone(tab: BrowserTab, chord: Chord) {
  if tab.is_enabled("Clear") { tab.click("Clear") }
  play(tab, spelling_model.name(chord, "C major"))
}

test "each of the 84 chords is drawn as its own shard, on the pots that it fits and no others" {
  set_time_limit(120s)
  tab = open_tab("/")
  tab.click("All 36")
  keys = tab.texts(css(".wheel .name"))
  for chord in each(all_triads, all_sevenths) {
    play_alone(tab, chord)
    fitting = keys.filter(key => spelling_model.fits(chord, key))
    expect tab.count(css(".wheel .placed")) == fitting.size
    for key in fitting {
      expect chords_drawn_on(tab, "[aria-label='Go to {key}']") == [drawing_of(chord)]
    }

    for i, key in tab.texts(css(".label h2")) {
      pot = ".standing:nth-of-type({i + 1})"
      if fitting.has(key) {
        expect chords_drawn_on(tab, pot) == [drawing_of(chord)]
        expect tab.attribute(css("{pot} .socket"), "d") == look_of(chord).0
      } else {
        expect tab.count(css("{pot} .placed, {pot} .socket")) == 0
      }
    }

    in_drawer = "[aria-label='Play {spelling_model.name(chord, "C major")}']"
    for place in [in_drawer, ".hovering", ".dial"] {
      expect chord_drawn(tab, "{place} .loose") == drawing_of(chord)
    }

    // Its name is painted on it, and not where another shard goes.
    center = pottery.shape_of(chord).center
    expect tab.attribute(css(".hovering .shard-name"), "x")?.to_float() == center.x
    expect tab.attribute(css(".hovering .shard-name"), "y")?.to_float() == center.y
  }
}

test "a pot is whole once it has all its shards, and a repeated chord counts once" {
  tab = open_tab("/")
  play(tab, "C Dm Em F G Am Am")
  expect tab.count(css(".whole")) == 0
  play(tab, "B°")
  expect listed(tab, ".key:has(.whole) .name") == "C major"

  drawn = chords_drawn_on(tab, ".key.home").filter_map(it => it?.0)
  expect drawn.map(chord => spelling_model.name(chord, "C major")).join(" ") == "C Dm Em F G Am B°"
  expect Set.of(drawn.map(chord => look_of(chord).0)).size == 7

  // A minor needs its V as well, and that doesn't make up for another.
  tab.click("Clear")
  tab.type("Playing in", "A minor")
  play(tab, "E C Dm Em F G Am")
  expect tab.count(css(".whole")) == 0
  play(tab, "B°")
  expect listed(tab, ".key:has(.whole) .name") == "C major, A minor"
}
