import test_tabs { BrowserTab, css }
import ./dominant { expect_dominant_of_c_sharp_minor }
import ./harmony { all_keys }
import ./helpers { QuietSpeaker, copied, listed, open_saved, play, route_steps }
import ./route_model { route_before_dominants }
import ./synth { Speaker }

with test_tabs, Speaker = QuietSpeaker {}

// The tonic of a major key, as the pages before `has_flats` saved it.
fn bar_without_flats(hour: Int) -> Text {
  key = `{"hour":HOUR,"mode":"major"}`.replace("HOUR", "{hour}")
  role = `{"key":KEY,"degree":0}`.replace("KEY", key)
  `{"role":ROLE,"bench":{"home":KEY,"neighbor":{"hour":0,"mode":"major"},"held":ROLE}}`
    .replace("ROLE", role)
    .replace("KEY", key)
}

test "a song from before “Write as” opens as its page wrote it, and stays so" {
  (spelling, headings) = each(
    (`{"has_c_flat":false,"has_g_flat":false,"has_d_flat":true}`, "B major, F♯ major, D♭ major"),
    (`{"has_c_flat":true,"has_g_flat":true,"has_d_flat":false}`, "C♭ major, G♭ major, C♯ major"),
  )
  bars = [5, 6, 7].map(bar_without_flats).join(",")
  tab = open_saved(`{"bars":[` + bars + `],"spelling":` + spelling + "}", each(:unsent, :local))
  expect listed(tab, ".song h2") == headings

  for key in ["C♭ major", "F♯ major", "C♯ major", "C major"] { tab.type("Playing in", key) }
  play(tab, "C")
  tab.reload()
  expect listed(tab, ".song h2") == "{headings}, C major"
}

// The last page before there were sevenths wrote these two saves.
const am_g_f_e = `{"bars":[`
  + `{"role":{"key":{"hour":0,"mode":"minor"},"degree":0},`
  + `"bench":{"home":{"hour":0,"mode":"minor"},"neighbor":{"hour":1,"mode":"minor"},`
  + `"has_crossed":false,"held":{"key":{"hour":0,"mode":"minor"},"degree":0}},"has_flats":false},`
  + `{"role":{"key":{"hour":0,"mode":"minor"},"degree":6},`
  + `"bench":{"home":{"hour":0,"mode":"minor"},"neighbor":{"hour":1,"mode":"minor"},`
  + `"has_crossed":false,"held":{"key":{"hour":0,"mode":"minor"},"degree":6}},"has_flats":false},`
  + `{"role":{"key":{"hour":0,"mode":"minor"},"degree":5},`
  + `"bench":{"home":{"hour":0,"mode":"minor"},"neighbor":{"hour":11,"mode":"minor"},`
  + `"has_crossed":false,"held":{"key":{"hour":0,"mode":"minor"},"degree":5}},"has_flats":false},`
  + `{"role":{"key":{"hour":3,"mode":"minor"},"degree":6},`
  + `"bench":{"home":{"hour":0,"mode":"minor"},"neighbor":{"hour":3,"mode":"minor"},`
  + `"has_crossed":false,"held":{"key":{"hour":3,"mode":"minor"},"degree":6}},"has_flats":false}],`
  + `"bench":{"home":{"hour":0,"mode":"minor"},"neighbor":{"hour":3,"mode":"minor"},`
  + `"has_crossed":false,"held":{"key":{"hour":3,"mode":"minor"},"degree":6}},`
  + `"spelling":{"has_c_flat":false,"has_g_flat":false,"has_d_flat":true}}`

const dm_on_the_way_to_c_minor = `{"bars":[`
  + `{"role":{"key":{"hour":0,"mode":"major"},"degree":1},`
  + `"bench":{"home":{"hour":10,"mode":"major"},"neighbor":{"hour":0,"mode":"major"},`
  + `"has_crossed":true,"held":{"key":{"hour":0,"mode":"major"},"degree":1}},"has_flats":false}],`
  + `"bench":{"home":{"hour":10,"mode":"major"},"neighbor":{"hour":0,"mode":"major"},`
  + `"has_crossed":true,"held":{"key":{"hour":0,"mode":"major"},"degree":1}},`
  + `"trip":{"from":{"hour":0,"mode":"major"},"to":{"hour":9,"mode":"minor"},"done":1},`
  + `"spelling":{"has_c_flat":false,"has_g_flat":false,"has_d_flat":true}}`

// A song is read from the save itself, or as its cleared song.
fn open_with(song: Str, was_cleared: Bool) -> BrowserTab {
  tab = open_saved(if was_cleared { `{"cleared":` + song + "}" } else { Text(song) })
  if was_cleared { tab.click("Bring back the cleared song") }
  tab
}

test "a V that was saved as a visitor opens as V, and stays so" {
  tab = open_with(am_g_f_e, each(false, true))
  expect copied(tab) == "A minor: Am (i) | G (VII) | F (VI) | E (V)"
  expect listed(tab, ".label h2") == "A minor, A major"
  play(tab, "Am")
  tab.reload()
  expect copied(tab) == "A minor: Am (i) | G (VII) | F (VI) | E (V) | Am (i)"
}

// C♯m, B, A and G♯ in C♯ minor, as the page's first version saved them.
const descent_in_c_sharp_minor = `{"bars":[`
  + `{"role":{"key":{"hour":4,"mode":"minor"},"degree":0},`
  + `"bench":{"home":{"hour":4,"mode":"minor"},"neighbor":{"hour":5,"mode":"minor"},`
  + `"has_crossed":false,"held":{"key":{"hour":4,"mode":"minor"},"degree":0}}},`
  + `{"role":{"key":{"hour":4,"mode":"minor"},"degree":6},`
  + `"bench":{"home":{"hour":4,"mode":"minor"},"neighbor":{"hour":5,"mode":"minor"},`
  + `"has_crossed":false,"held":{"key":{"hour":4,"mode":"minor"},"degree":6}}},`
  + `{"role":{"key":{"hour":4,"mode":"minor"},"degree":5},`
  + `"bench":{"home":{"hour":4,"mode":"minor"},"neighbor":{"hour":3,"mode":"minor"},`
  + `"has_crossed":false,"held":{"key":{"hour":4,"mode":"minor"},"degree":5}}},`
  + `{"role":{"key":{"hour":7,"mode":"minor"},"degree":6},`
  + `"bench":{"home":{"hour":4,"mode":"minor"},"neighbor":{"hour":7,"mode":"minor"},`
  + `"has_crossed":false,"held":{"key":{"hour":7,"mode":"minor"},"degree":6}}}],`
  + `"bench":{"home":{"hour":4,"mode":"minor"},"neighbor":{"hour":7,"mode":"minor"},`
  + `"has_crossed":false,"held":{"key":{"hour":7,"mode":"minor"},"degree":6}},`
  + `"spelling":{"has_c_flat":false,"has_g_flat":false,"has_d_flat":true}}`

test "a song that's already saved has its dominant spelled for its passage" {
  tab = open_saved(descent_in_c_sharp_minor, :local)
  tab.click("All 36")
  expect_dominant_of_c_sharp_minor(tab)
}

test "a route that's no longer the shortest goes on from where she is" {
  tab = open_with(dm_on_the_way_to_c_minor, each(false, true))
  expect tab.value("Playing in") == "B♭ major" and copied(tab) == "C major: Dm (ii = iii)"
  expect route_steps(tab) == "E♭, G7, Cm" and tab.count(css(".done")) == 0
  expect listed(tab, ".hovering") == "Dm"
  tab.press("n")
  tab.reload()
  expect listed(tab, ".route .cue .shard-name") == "G7"
}

test "from every point of every route from before dominants, the rest is shortest, with its cadence" {
  for from in all_keys {
    for to in all_keys.filter(key => key != from) {
      stops = [from] + route_before_dominants(from, to).map(((_, key)) => key)
      for done in 0..=stops.size + 1 {
        home = stops.get(done) else to
        held = if done == 0 { none } else { some(home.role(0)) }
        bench = Bench { home, neighbor: if done == 0 { stops[1] } else { from }, held }
        bars: List<SavedBar> = if held is some(role) { [SavedBar { role, bench }] } else { [] }
        song = SavedSong { bars, bench, trip: Trip { from, to, done } }.song()
        trip = song.trip else panic("the route was lost")
        expect song.is_on_course() and song.bench.home == home and trip.to == to

        cadence_left = min(2, stops.size + 1 - done)
        expect trip.steps().size - trip.done == route.fewest_changes(home, to) + cadence_left
        if done == 0 { expect song.bench.neighbor == song.cue()?.next_role?.key }
      }
    }
  }
}
