// Follows a minor key's V through the whole page.
import test_tabs { BrowserTab, css, open_tab }
import ./helpers { QuietSpeaker, copied, listed, open_page, play, route_steps, shards_on, tip }
import ./synth { Speaker }

with test_tabs, Speaker = QuietSpeaker {}

test "V and V7 belong to a minor key, and join its pot beside VII" {
  tab = open_page(playing_in: "A minor", shows_all: true)
  play(tab, "Am G F E E7 Am Fm")
  expect copied(tab)
    == "A minor: Am (i) | G (VII) | F (VI) | E (V) | E7 (V7) | Am (i) | Fm (visitor)"
  expect shards_on(tab, "A minor") == "Am G F E7" and shards_on(tab, "C major") == "Am G F"

  // The handles on the bench are those of A minor and C minor.
  expect listed(tab, ".standing .placed > [transform]") == "E7, G"
}

test "V has its own place and key in the tray, and 5 still plays v" {
  tab = open_page(playing_in: "A minor")
  expect listed(tab, ".own .numeral") == "i, ii°, III, iv, v, VI, VII, V"
  for key in ["5", "v"] { tab.press_in("Playing in", key) }
  tab.click("Sevenths")
  for key in ["5", "v"] { tab.press(key) }
  expect copied(tab) == "A minor: Em (v) | E (V) | Em7 (v7) | E7 (V7)"
}

test "V7 is spelled with the raised note, even where that needs two sharps" {
  (key, notes) = each(("G♯ minor", "D♯ F♯♯ A♯ C♯"), ("A♯ minor", "E♯ G♯♯ B♯ D♯"))
  tab = open_page(playing_in: key)
  tab.click("Sevenths")
  expect tab.texts(css(".own .notes")).last() == notes
}

test "each of eight ways through is played by the key that it shows" {
  tab = open_tab("/")
  for button in ["Play C", "V in F minor", "Sevenths"] { tab.click(button) }
  (names, keys) = (tab.texts(css(".through .shard-name")), tab.texts(css(".through .shortcut")))
  expect names.join(" ") == "Fm7 Gø7 A♭maj7 B♭m7 Cm7 D♭maj7 E♭7 C7"
  for i, name in names {
    tab.press(keys[i])
    expect listed(tab, ".song b") == "C, {name}" and tab.value("Playing in") == "F minor"
    tab.click("Undo")
  }
}

test "the tray still has a lit shard when none of its sevenths would complete the pivot" {
  tab = open_tab("/")
  for button in ["Go to F minor", "Sevenths", each("Nearby", "All 48")] { tab.click(button) }
  expect listed(tab, ".tray .cue .shard-name") == "C"
  tab.click(css(".tray .cue"))
  expect copied(tab) == "C major: C (I = V)" and tab.count(css(".spare")) == 0
}

test "V leads from a major key to the minor one of the same tonic, and N plays V7" {
  tab = open_tab("/")
  tab.click("Go to C minor")
  expect listed(tab, ".route hgroup p") == "1 key change from C major, the fewest possible"
  expect route_steps(tab) == "G, G7, Cm"
  tab.click("All 36")
  play(tab, "Gmaj7")
  expect copied(tab) == "C major: Gmaj7 (visitor)" and listed(tab, ".route .cue .shard-name") == "G"
  tab.click("Undo")
  helpers.set_sevenths(tab, each(false, true))
  for _ in 0..3 { tab.press("n") }
  expect copied(tab) == "C major: G (V = V)\nC minor: G7 (V7) | Cm (i)"
}

test "V leads out of a minor key too" {
  tab = open_page(playing_in: "A minor")
  tab.click("Go to A major")
  expect route_steps(tab) == "E, E7, A"
}

test "after V or V7, the major key of the same tonic is one chord away" {
  (chord, numerals) = each(("E", "V = V"), ("E7", "V7 = V7"))
  tab = open_page(playing_in: "A minor")
  play(tab, "Am {chord}")
  expect listed(tab, ".label h2") == "A minor, A major"
  play(tab, "A")
  expect copied(tab) == "A minor: Am (i) | {chord} ({numerals})\nA major: A (I)"
}

test "the bench shows that key too after a cadence's V7, and after crossing over on V" {
  tab = open_tab("/")
  if each(false, true) {
    tab.click("Go to A minor")
    play(tab, "Dm E7")
  } else {
    play(tab, "B° E")
  }

  expect listed(tab, ".label h2") == "A minor, A major" and tab.value("Playing in") == "A minor"
}

test "a route that leads on through V keeps its own key on the bench" {
  (destination, chord, pots) = each(
    ("E major", "E", "A minor, E major"),
    ("F♯ minor", "E7", "A minor, F♯ minor"),
    // E doesn't fit B minor, the way to which is through other chords.
    ("B minor", "E", "A minor, A major"),
  )
  tab = open_page(playing_in: "A minor")
  tab.click("Go to {destination}")
  play(tab, chord)
  expect listed(tab, ".label h2") == pots and tab.value("Heading for") == destination
}

test "the raised note lets in no other chord, and the bench says why" {
  (chord, reason) = each(
    ("G♯°", "G♯ only in E and E7"),
    ("Fm", "A♭ (G♯) only in E and E7"),
    ("Emaj7", "no D♯"),
    ("C♯m", "no C♯"),
  )
  tab = open_page(playing_in: "A minor", shows_all: true)
  play(tab, chord)
  expect listed(tab, ".verdict") == "A minor has {reason}, so {chord} is only a visitor."
  expect shards_on(tab, "A minor") == ""
}

test "a minor key's scale has its raised note at the end, and its relative's doesn't" {
  tab = open_page(playing_in: "G♯ minor")
  play(tab, "A♯°")
  expect listed(tab, ".scale") == "G♯ A♯ B C♯ D♯ E F♯ F♯♯, B C♯ D♯ E F♯ G♯ A♯"
  expect listed(tab, ".raised") == "F♯♯" and tab.count(css(".raised.sounding")) == 0
  play(tab, "D♯")
  expect listed(tab, ".label.home .sounding") == "A♯, D♯, F♯♯"
}

// The page after C♯m, B, A and G♯ in C♯ minor, with "All 36" open.
pub fn expect_dominant_of_c_sharp_minor(tab: BrowserTab) {
  expect listed(tab, ".hovering") == "G♯" and listed(tab, ".wheel .shard-name") == "G♯"
  expect tab.is_visible("Play the hovering G♯")
  expect listed(tab, ".song b") == "C♯m, B, A, G♯"
  expect copied(tab) == "C♯ minor: C♯m (i) | B (VII) | A (VI) | G♯ (V)"
  expect shards_on(tab, "C♯ minor") == "C♯m B A G♯" and shards_on(tab, "B♭ minor") == "A♭"
  expect listed(tab, ".standing .shard-name") == "C♯m, B, A, G♯, A♭"
  expect listed(tab, ".label h2") == "C♯ minor, D♭ major"
  expect listed(tab, ".verdict")
    == "G♯, also written A♭, fits both pots, so it opens a way to D♭ major."
  expect tab.is_visible("III in F minor, as A♭")
  expect tip(tab, "G♯") == "G♯ B♯ D♯: V in C♯ minor"
}

test "C♯ minor's dominant is G♯, though the other pots that it fits call it A♭" {
  tab = open_page(playing_in: "C♯ minor", shows_all: true)
  play(tab, "C♯m B A G♯")
  expect_dominant_of_c_sharp_minor(tab)
}
