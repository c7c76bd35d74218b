// How the page spells a chord from outside the key.
import json
import test_tabs { BrowserTab, css, open_blank_tab, wait }
import ./harmony { Chord }
import ./helpers {
  QuietSpeaker, all_triads, all_written_keys, copied, listed, open_page, play, shards_on,
}
import ./save { Save }
import ./song { Song }
import ./spelling { WrittenKey }
import ./spelling_model
import ./synth { Speaker }
import ./voicing

with test_tabs, Speaker = QuietSpeaker {}

fn tip(tab: BrowserTab, chord: Str) -> Text? { tab.attribute("Play {chord}", "data-tip") }

fn expect_dominant_of_c_sharp_minor(tab: BrowserTab) {
  expect listed(tab, ".hovering") == "G♯" and listed(tab, ".wheel .shard-name") == "G♯"
  expect tab.is_visible("Play the hovering G♯")
  expect listed(tab, ".song b") == "C♯m, B, A, G♯"
  expect copied(tab) == "C♯ minor: C♯m (i) | B (VII) | A (VI) | G♯ (V)"
  expect shards_on(tab, "C♯ minor") == "C♯m B A G♯" and shards_on(tab, "B♭ minor") == "A♭"
  expect listed(tab, ".standing .shard-name") == "C♯m, B, A, G♯, A♭"
  expect listed(tab, ".label h2") == "C♯ minor, D♭ major"
  expect listed(tab, ".verdict")
    == "G♯, also written A♭, fits both pots, so it opens a way to D♭ major."
  expect tab.is_visible("III in F minor, as A♭")
  expect tip(tab, "G♯") == "G♯ B♯ D♯: V in C♯ minor"
}

test "G♯ visits E major under that name, though most pots that it fits call it A♭" {
  tab = open_page(playing_in: "E major", shows_all: true)
  play(tab, "C♯m B A G♯")
  expect listed(tab, ".verdict") == "E major has no B♯, so G♯ is only a visitor."
  expect listed(tab, ".hovering") == "G♯" and listed(tab, ".wheel .shard-name") == "G♯"
  expect tab.is_visible("Play the hovering G♯")
  expect copied(tab) == "E major: C♯m (vi) | B (V) | A (IV) | G♯ (visitor)"
  expect shards_on(tab, "E major") == "C♯m B A" and shards_on(tab, "B♭ minor") == "A♭"
  expect listed(tab, ".standing .shard-name") == "C♯m, B, A, A♭"
  expect listed(tab, ".label h2") == "E major, D♭ major"
  expect listed(tab, ".role") == "doesn’t fit, V dominant, as A♭"
  expect tab.is_visible("VII in B♭ minor, as A♭")
  expect tip(tab, "G♯") == "G♯ B♯ D♯: V in D♭ major, as A♭"
}

test "C♯ minor's dominant is G♯, though the other pots that it fits call it A♭" {
  tab = open_page(playing_in: "C♯ minor", shows_all: true)
  play(tab, "C♯m B A G♯")
  expect_dominant_of_c_sharp_minor(tab)
}

test "a visitor keeps the spelling of its passage after the song has moved on" {
  tab = open_page(playing_in: "E♭ major", shows_all: true)
  play(tab, "E♭ A♭ A♭m")
  expect tip(tab, "A♭m") == "A♭ C♭ E♭: ii in F♯ major, as G♯m"
  expect listed(tab, ".verdict") == "E♭ major has no C♭, so A♭m is only a visitor."
  tab.type("Playing in", "E major")
  expect listed(tab, ".song h2") == "E♭ major" and listed(tab, ".song b") == "E♭, A♭, A♭m"
  tab.click("Hear the song")
  wait(2500ms)
  expect listed(tab, ".song [aria-current=true] b") == "A♭m"
  expect listed(tab, ".hovering") == "A♭m" and listed(tab, ".wheel .shard-name") == "A♭m"
  expect listed(tab, ".verdict") == "E♭ major has no C♭, so A♭m is only a visitor."
  expect tip(tab, "G♯m") == "G♯ B D♯: iii in E major"
}

test "a visitor may need a double sharp" {
  tab = open_page(playing_in: "B major", shows_all: true)
  play(tab, "G♯m D♯")
  expect listed(tab, ".verdict") == "B major has no F♯♯, so D♯ is only a visitor."
}

test "a visitor may need double flats, and is respelled in the chart only with its passage" {
  tab = open_page(playing_in: "D♭ major", shows_all: true)
  play(tab, "D♭ G♭m B♭♭")
  expect tip(tab, "G♭m") == "G♭ B♭♭ D♭: ii in E major, as F♯m"
  expect tip(tab, "B♭♭") == "B♭♭ D♭ F♭: IV in E major, as A"
  tab.type("Playing in", "C♯ major")
  expect listed(tab, ".song b") == "D♭, G♭m, B♭♭" and listed(tab, ".hovering") == "A"
  tab.click("Write as C♯ major")
  expect listed(tab, ".song b") == "C♯, F♯m, A"
}

test "a tie goes to fewer signs, and then to the sharper spelling" {
  (key, chosen, other) =
    each(("E major", "B♭", "A♯"), ("B♭ major", "E", "F♭"), ("C major", "F♯", "G♭"))
  tab = open_page(playing_in: key, shows_all: true)
  expect tab.is_visible("Play {chosen}") and not tab.is_visible("Play {other}")
}

test "C major's drawer has the everyday names" {
  expect open_page(shows_all: true).texts(css(".everything .shard")).join(" ")
    == "D♭ A♭ E♭ B♭ F C G D A E B F♯ "
      + "B♭m Fm Cm Gm Dm Am Em Bm F♯m C♯m G♯m D♯m "
      + "C° G° D° A° E° B° F♯° C♯° G♯° D♯° A♯° E♯°"
}

test "a chord that would cross through an open way is spelled for the key that it enters" {
  tab = open_page(playing_in: "B major", shows_all: true)
  expect tab.is_visible("Play G♯")
  play(tab, "F♯")
  tab.click("IV in D♭ major, as G♭")
  expect tip(tab, "A♭") == "A♭ C E♭: V in D♭ major" and not tab.is_visible("Play G♯")
  play(tab, "A♭")
  expect copied(tab) == "B major: F♯ (V = IV)\nD♭ major: A♭ (V)"
}

// C♯m, B, A and G♯ in C♯ minor, as the page's first version saved them.
const saved_song = `{"bars":[`
  + `{"role":{"key":{"hour":4,"mode":"minor"},"degree":0},`
  + `"bench":{"home":{"hour":4,"mode":"minor"},"neighbor":{"hour":5,"mode":"minor"},`
  + `"has_crossed":false,"held":{"key":{"hour":4,"mode":"minor"},"degree":0}}},`
  + `{"role":{"key":{"hour":4,"mode":"minor"},"degree":6},`
  + `"bench":{"home":{"hour":4,"mode":"minor"},"neighbor":{"hour":5,"mode":"minor"},`
  + `"has_crossed":false,"held":{"key":{"hour":4,"mode":"minor"},"degree":6}}},`
  + `{"role":{"key":{"hour":4,"mode":"minor"},"degree":5},`
  + `"bench":{"home":{"hour":4,"mode":"minor"},"neighbor":{"hour":3,"mode":"minor"},`
  + `"has_crossed":false,"held":{"key":{"hour":4,"mode":"minor"},"degree":5}}},`
  + `{"role":{"key":{"hour":7,"mode":"minor"},"degree":6},`
  + `"bench":{"home":{"hour":4,"mode":"minor"},"neighbor":{"hour":7,"mode":"minor"},`
  + `"has_crossed":false,"held":{"key":{"hour":7,"mode":"minor"},"degree":6}}}],`
  + `"bench":{"home":{"hour":4,"mode":"minor"},"neighbor":{"hour":7,"mode":"minor"},`
  + `"has_crossed":false,"held":{"key":{"hour":7,"mode":"minor"},"degree":6}},`
  + `"spelling":{"has_c_flat":false,"has_g_flat":false,"has_d_flat":true}}`

test "a song that's already saved has its dominant spelled for its passage" {
  tab = open_blank_tab()
  tab.store(:local, "song", saved_song)
  tab.visit("/")
  tab.click("All 36")
  expect_dominant_of_c_sharp_minor(tab)
}

test "in each of the 30 keys, the drawer spells all 36 chords as the model does" {
  set_time_limit(120s)
  tab = open_page(shows_all: true)
  for key in all_written_keys.map(it => it.name()) {
    tab.type("Playing in", key)
    names = all_triads.map(chord => spelling_model.name(chord, key))
    expect tab.texts(css(".everything .shard")).sorted() == names.sorted()
    for i, chord in all_triads {
      expect tip(tab, names[i])?.cut(':').0 == spelling_model.notes(chord, key).join(" ")
    }
  }
}

// Each chord of the chart is spelled for the key that it's written under, and so is the copy.
fn expect_chart(tab: BrowserTab, played: [Chord]) {
  var names = List<Text>()
  tab.click("Copy")
  for line in (tab.copied() else panic("nothing was copied")).lines() {
    (key, some(entries)) = line.cut_text(": ") else panic("a line starts with its key")
    for entry in entries.split_text(" | ") {
      name = spelling_model.name(played[names.size], key)
      expect entry.cut(' ').0 == name
      names.push(name)
    }
  }

  expect names.size == played.size and tab.texts(css(".song b")) == names
}

fn expect_loose_shard(tab: BrowserTab, chord: Chord) {
  name = spelling_model.name(chord, listed(tab, ".label.home h2"))
  expect listed(tab, ".hovering") == name and listed(tab, ".wheel .shard-name") == name
  expect tab.name_of(css(".hovering")) == "Play the hovering {name}"
  if listed(tab, ".label.home .role") == "doesn’t fit" {
    expect listed(tab, ".verdict").ends_with(", so {name} is only a visitor.")
  }

  expect Speaker.sound.calls.last()?.args.frequencies
    == voicing.voice(chord).sorted().map(voicing.hertz)
}

// The key that the song would be in, once a chord had been played.
fn key_after(tab: BrowserTab, chord: Chord) -> Text {
  var song = if tab.stored(:unsent, "song") is some(saved) {
    json.decode<Save>(saved).current_song()
  } else {
    Song {}
  }

  song.play(chord)
  song.names().key_name(song.bench.home)
}

// A chord to play, perhaps after choosing a key, or after putting another pot on the bench.
data Turn { key: WrittenKey?, chip: u8?, chord: Chord }
type Session = List<Turn> where 1 <= it.size <= 8

test "whatever is played, each chord is named for the key that the song is then in" (
  turns: Session,
) {
  set_time_limit(6m)
  tab = open_page(shows_all: true)
  for turn in turns {
    if turn.key is some(key) { tab.type("Playing in", key.name()) }
    chips = tab.texts(css(".chip"))
    if turn.chip is some(chip) and not chips.is_empty() { tab.click(chips[Int(chip) % chips.size]) }
    play(tab, spelling_model.name(turn.chord, key_after(tab, turn.chord)))
    expect_loose_shard(tab, turn.chord)
  }

  expect_chart(tab, turns.map(turn => turn.chord))
  tab.click("Hear the song")
  wait(600ms)
  for turn in turns {
    expect_loose_shard(tab, turn.chord)
    wait(1200ms)
  }
}
