// How the page spells a chord from outside the key.
import test_tabs { css, wait }
import ./helpers {
  QuietSpeaker, all_triads, all_written_keys, copied, listed, open_page, play, shards_on, tip,
}
import ./spelling_model
import ./synth { Speaker }

with test_tabs, Speaker = QuietSpeaker {}

test "G♯ visits E major under that name, though most pots that it fits call it A♭" {
  tab = open_page(playing_in: "E major", shows_all: true)
  play(tab, "C♯m B A G♯")
  expect listed(tab, ".verdict") == "E major has no B♯, so G♯ is only a visitor."
  expect listed(tab, ".hovering") == "G♯" and listed(tab, ".wheel .shard-name") == "G♯"
  expect tab.is_visible("Play the hovering G♯")
  expect copied(tab) == "E major: C♯m (vi) | B (V) | A (IV) | G♯ (visitor)"
  expect shards_on(tab, "E major") == "C♯m B A" and shards_on(tab, "B♭ minor") == "A♭"
  expect listed(tab, ".standing .shard-name") == "C♯m, B, A, A♭"
  expect listed(tab, ".label h2") == "E major, D♭ major"
  expect listed(tab, ".role") == "doesn’t fit, V dominant, as A♭"
  expect tab.is_visible("VII in B♭ minor, as A♭")
  expect tip(tab, "G♯") == "G♯ B♯ D♯: V in D♭ major, as A♭"
}

test "a visitor keeps the spelling of its passage after the song has moved on" {
  tab = open_page(playing_in: "E♭ major", shows_all: true)
  play(tab, "E♭ A♭ A♭m")
  expect tip(tab, "A♭m") == "A♭ C♭ E♭: ii in F♯ major, as G♯m"
  expect listed(tab, ".verdict") == "E♭ major has no C♭, so A♭m is only a visitor."
  tab.type("Playing in", "E major")
  expect listed(tab, ".song h2") == "E♭ major" and listed(tab, ".song b") == "E♭, A♭, A♭m"
  tab.click("Hear the song")
  wait(2500ms)
  expect listed(tab, ".song [aria-current=true] b") == "A♭m"
  expect listed(tab, ".hovering") == "A♭m" and listed(tab, ".wheel .shard-name") == "A♭m"
  expect listed(tab, ".verdict") == "E♭ major has no C♭, so A♭m is only a visitor."
  expect tip(tab, "G♯m") == "G♯ B D♯: iii in E major"
}

test "a visitor may need a double sharp" {
  tab = open_page(playing_in: "B major", shows_all: true)
  play(tab, "G♯m D♯")
  expect listed(tab, ".verdict") == "B major has no F♯♯, so D♯ is only a visitor."
}

test "a visitor may need double flats, and is respelled in the chart only with its passage" {
  tab = open_page(playing_in: "D♭ major", shows_all: true)
  play(tab, "D♭ G♭m B♭♭")
  expect tip(tab, "G♭m") == "G♭ B♭♭ D♭: ii in E major, as F♯m"
  expect tip(tab, "B♭♭") == "B♭♭ D♭ F♭: IV in E major, as A"
  tab.type("Playing in", "C♯ major")
  expect listed(tab, ".song b") == "D♭, G♭m, B♭♭" and listed(tab, ".hovering") == "A"
  tab.click("Write as C♯ major")
  expect listed(tab, ".song b") == "C♯, F♯m, A"
}

test "a tie goes to fewer signs, and then to the sharper spelling" {
  (key, chosen, other) =
    each(("E major", "B♭", "A♯"), ("B♭ major", "E", "F♭"), ("C major", "F♯", "G♭"))
  tab = open_page(playing_in: key, shows_all: true)
  expect tab.is_visible("Play {chosen}") and not tab.is_visible("Play {other}")
}

test "C major's drawer has the everyday names" {
  expect open_page(shows_all: true).texts(css(".everything .shard")).join(" ")
    == "D♭ A♭ E♭ B♭ F C G D A E B F♯ "
      + "B♭m Fm Cm Gm Dm Am Em Bm F♯m C♯m G♯m D♯m "
      + "C° G° D° A° E° B° F♯° C♯° G♯° D♯° A♯° E♯°"
}

test "a chord that would cross through an open way is spelled for the key that it enters" {
  tab = open_page(playing_in: "B major", shows_all: true)
  expect tab.is_visible("Play G♯")
  play(tab, "F♯")
  tab.click("IV in D♭ major, as G♭")
  expect tip(tab, "A♭") == "A♭ C E♭: V in D♭ major" and not tab.is_visible("Play G♯")
  play(tab, "A♭")
  expect copied(tab) == "B major: F♯ (V = IV)\nD♭ major: A♭ (V)"
}

test "in each of the 30 keys, the drawer spells all 36 chords as the model does" {
  set_time_limit(120s)
  tab = open_page(shows_all: true)
  for key in all_written_keys.map(it => it.name()) {
    tab.type("Playing in", key)
    names = all_triads.map(chord => spelling_model.name(chord, key))
    expect tab.texts(css(".everything .shard")).sorted() == names.sorted()
    for i, chord in all_triads {
      expect tip(tab, names[i])?.cut(':').0 == spelling_model.notes(chord, key).join(" ")
    }
  }
}
