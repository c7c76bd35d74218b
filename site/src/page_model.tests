// Reads back every part of the page, and compares it with what a song should look like.
// The song, its route and its pivots come from the proved rules. Every name, and which chord fits
// which pot, comes from spelling_model.tests, so a view that asks for the wrong key is caught.
import test_tabs { BrowserTab, css }
import ./bench { Bench }
import ./chart { Entry }
import ./harmony { Chord, Key, all_keys }
import ./helpers {
  all_sevenths, all_triads, chord_drawn, chords_drawn_on, copied, drawing_of, listed, shards_on,
}
import ./song { Bar, Song }
import ./spelling { WrittenKey }
import ./spelling_model { fits, name, notes, numeral, raised_note, role_name, scale }

pub fn name_of(key: WrittenKey) -> Text {
  tonics = match key.mode {
    :major => "C♭ G♭ D♭ A♭ E♭ B♭ F C G D A E B F♯ C♯"
    :minor => "A♭ E♭ B♭ F C G D A E B F♯ C♯ G♯ D♯ A♯"
  }

  "{tonics.words().list()[key.signature + 7]} {key.mode.name}"
}

pub data Names {
  // The signature that she last chose at each hour of the wheel.
  signatures: List<Int> = [0, 1, 2, 3, 4, 5, 6, -5, -4, -3, -2, -1],
  // The key that each chord of the chart is written under.
  headings: List<WrittenKey> = [],
  // In playback, the key that the sounding chord pivots into.
  entered: WrittenKey? = none,
}

pub fn Names.choose(edit self, key: WrittenKey) {
  @signatures[key.signature.floor_mod(12)] = key.signature
}

fn Names.written(self, key: Key) -> WrittenKey {
  if @entered is some(entered) and entered.key() == key { return entered }
  WrittenKey { signature: @signatures[key.hour], mode: key.mode }
}

pub fn Names.of(self, key: Key) -> Text { name_of(@written(key)) }

// A chord goes under the name that its key has as it's played.
pub fn Names.write_down(edit self, bar: Bar) {
  @headings.push(@written(bar.bench.key_of(bar.role)))
}

// The first chord of each passage whose key has two names, and the other name.
pub fn Names.offers(self) -> List<(Int, WrittenKey)> {
  var offers = List<(Int, WrittenKey)>()
  for i, key in @headings {
    if key.signature.abs() < 5 or (i > 0 and @headings[i - 1] == key) { continue }
    signature = if key.signature > 0 { key.signature - 12 } else { key.signature + 12 }
    offers.push((i, WrittenKey { ..key, signature }))
  }

  offers
}

pub fn Names.rewrite(edit self, first: Int, name: WrittenKey, home: Key) {
  was = copy @headings[first]
  for i in first..@headings.size {
    if @headings[i] != was { return }
    @headings[i] = name
  }

  if home == name.key() { @choose(name) }
}

fn entries_of(song: Song) -> List<Entry> {
  chart.passages(song.bars, song.bench.home).flat_map(passage => passage.entries)
}

// In playback, the sounding chord's key has the chart's name, and so has one that it pivots into.
pub fn Names.while_sounding(self, song: Song, position: Int) -> Names {
  var names = copy self
  if entries_of(song)[position].next_role is not none {
    next = @headings.get(position + 1) else @written(song.bench.home)
    names.choose(next)
    names.entered = next
  }

  names.choose(@headings[position])
  names
}

// A pivot hovers between the keys of its mark, and she's across if playing it took her there.
pub fn bench_while_sounding(song: Song, position: Int) -> Bench {
  (entry, played) = (entries_of(song)[position], song.bars[position].bench)
  to = entry.next_role?.key else return played
  if played.home == to {
    played
  } else {
    Bench { home: entry.role.key, neighbor: to, held: entry.role }
  }
}

fn other_name(chord: Chord, key: Str, painted: Str) -> Text {
  if name(chord, key) == painted { "" } else { ", as {name(chord, key)}" }
}

fn role_line(chord: Chord, key: Str, painted: Str) -> Text {
  "{numeral(chord, key)} in {key}{other_name(chord, key, painted)}"
}

fn chords_on_pot(song: Song, key: Str) -> List<Chord> {
  var chords = List<Chord>()
  for i, bar in song.bars {
    chord = bar.role.chord()
    if song.bars.size - i > 8 or not fits(chord, key) { continue }
    if not chords.any(it => it.triad() == chord.triad()) { chords.push(chord) }
    chords = chords.map(it => if it.triad() == chord.triad() { chord } else { it })
  }

  chords
}

// The loose shard, and the key that it's written in. A route's pivot keeps the one that it left.
fn hovering(song: Song, names: Names) -> (Chord, Text) {
  role = song.bench.held else song.cue()?.role else song.bench.home.role(0)
  home = names.of(song.bench.home)
  (role.chord(), if fits(role.chord(), home) { names.of(role.key) } else { home })
}

fn expect_wheel(tab: BrowserTab, song: Song, names: Names) {
  keys = all_keys.map(key => names.of(key))
  expect tab.texts(css(".wheel .name")) == keys
  expect listed(tab, ".wheel .home .name") == names.of(song.bench.home)

  var placed = 0
  for key in keys {
    chords = chords_on_pot(song, key)
    if chords.is_empty() { continue }
    expect shards_on(tab, key) == chords.map(chord => name(chord, key)).join(" ")
    placed += chords.size
  }

  expect tab.count(css(".wheel .placed")) == placed

  (chord, written_in) = hovering(song, names)
  fitting = keys.filter(key => song.bench.held is not none and fits(chord, key))
  expect tab.texts(css(".wheel .key:has(.numeral) .name")) == fitting
  expect tab.texts(css(".wheel .numeral")) == fitting.map(key => numeral(chord, key))
  expect tab.count(css(".thread")) == fitting.size
  expect listed(tab, ".wheel .shard-name")
    == if fitting.is_empty() { "" } else { name(chord, written_in) }
}

// A key's seven notes, and then its raised one if it's minor.
fn full_scale(key: Str) -> List<Text> {
  if raised_note(key) is some(raised) { scale(key) + [raised] } else { scale(key) }
}

fn sounds_of(key: Str) -> List<Int> {
  seven = List.filled_by(7, step => spelling_model.pitch_of(key, step))
  if raised_note(key) is none { seven } else { seven + [(seven[6] + 1) % 12] }
}

fn expect_bench(tab: BrowserTab, song: Song, names: Names) {
  (chord, written_in) = hovering(song, names)
  painted = name(chord, written_in)
  (home, neighbor) = (names.of(song.bench.home), names.of(song.bench.neighbor))
  keys: List<Text> = if song.bench.has_crossed { [neighbor, home] } else { [home, neighbor] }
  expect tab.texts(css(".label h2")) == keys and listed(tab, ".label.home h2") == home
  expect listed(tab, "[aria-label='Play the hovering {painted}']") == painted
  expect tab.is_visible(css(".twice")) == keys.all(key => fits(chord, key))

  var roles = List<Text>(), sounding = List<Text>()
  for i, key in keys {
    pot = ".standing:nth-of-type({i + 1})"
    shards = chords_on_pot(song, key)
    expect tab.texts(css("{pot} .shard-name")) == shards.map(it => name(it, key))
    expect chords_drawn_on(tab, pot) == shards.map(drawing_of)

    for step, note in full_scale(key) {
      if chord.pitches().has(sounds_of(key)[step]) { sounding.push(note) }
    }

    if fits(chord, key) {
      renamed = if fits(chord, home) { "" } else { other_name(chord, key, painted) }
      roles.push("{numeral(chord, key)} {role_name(chord, key)}{renamed}")
    } else {
      roles.push("doesn’t fit")
    }
  }

  expect tab.texts(css(".role")) == roles and tab.texts(css(".sounding")) == sounding
  expect tab.texts(css(".scale")) == keys.map(key => full_scale(key).join(" "))
  expect tab.texts(css(".scale .raised")) == keys.filter_map(key => raised_note(key))

  others = all_keys
    .map(key => names.of(key))
    .filter(key => song.bench.held is not none and fits(chord, key) and not keys.has(key))
  expect tab.texts(css(".chip")) == others.map(key => role_line(chord, key, painted))
}

fn expect_verdict(tab: BrowserTab, song: Song, names: Names) {
  (chord, written_in) = hovering(song, names)
  painted = name(chord, written_in)
  (home, neighbor) = (names.of(song.bench.home), names.of(song.bench.neighbor))
  verdict = listed(tab, ".verdict")

  if [home, neighbor].first_where(key => not fits(chord, key)) is some(lacking) {
    sounds = sounds_of(lacking)
    missing = List
      .filled_by(chord.pitches().size, i => i)
      .filter(i => not sounds.has(chord.pitches()[i]))
      .map(i => copy notes(chord, written_in)[i])
    outcome = if lacking == home { "is only a visitor" } else { "settles you in {home}" }
    reason = if missing.is_empty() {
      at = chord.pitches().find_where(it => it == sounds[7]) else panic("it has the raised note")
      (own, raised) = (copy notes(chord, written_in)[at], copy full_scale(lacking)[7])
      fifth = copy scale(lacking)[4]
      "{own}{if own == raised { "" } else { " ({raised})" }} only in {fifth} and {fifth}7"
    } else {
      "no {missing.join(" or ")}"
    }

    expect verdict == "{lacking} has {reason}, so {painted} {outcome}."
  } else if song.bench.held is none {
    expect verdict == "Play {painted}, and watch it fit both pots."
  } else {
    second = name(chord, if written_in == home { neighbor } else { home })
    subject = if second == painted { painted } else { "{painted}, also written {second}," }
    outcome = if song.bench.has_crossed {
      ". You’ve crossed into {home}"
    } else {
      ", so it opens a way to {neighbor}"
    }

    expect verdict == "{subject} fits both pots{outcome}."
  }
}

// The route is shown twice, as a row of shards and on the wheel.
fn expect_route(tab: BrowserTab, song: Song, names: Names) {
  trip = song.trip else {
    expect tab.count(css(".step, .turn-down, .leg, .pivot, .on-route")) == 0
    return
  }

  var shards = List<Text>(), lines = List<Text>(), tags = List<Text>(), passed = List<Key>()
  for i, step in trip.steps() {
    (chord, key) = (step.role.chord(), names.of(step.role.key))
    painted = name(chord, key)
    expect chord_drawn(tab, ".route li:nth-of-type({i + 1}) .loose") == drawing_of(chord)
    shards.push(painted)
    lines.push(role_line(chord, key, painted))
    next = step.next_role else continue
    lines.push(role_line(chord, names.of(next.key), painted))
    tags.push(painted)
    passed += [step.role.key, next.key]
  }

  expect tab.texts(css(".route .shard-name")) == shards and tab.texts(css(".role-line")) == lines
  expect tab.texts(css(".route .done .shard-name")) == shards[..trip.done]
  expect listed(tab, ".route .cue .shard-name") == (shards.get(trip.done) else "")
  expect listed(tab, ".route li:has(.turn-down) .shard-name") == (tags.get(trip.done) else "")
  expect tab.texts(css(".wheel .pivot")) == tags and tab.count(css(".leg")) == tags.size
  expect tab.texts(css(".on-route .name"))
    == all_keys.filter(key => passed.has(key)).map(key => names.of(key))

  heading = if trip.done == shards.size { "You’ve arrived in" } else { "The way to" }
  expect listed(tab, ".route h2") == "{heading} {names.of(trip.to)}"
  if not tags.is_empty() {
    changes = tags.size.with_noun("key change", "key changes")
    expect listed(tab, ".route hgroup p")
      == "{changes} from {names.of(trip.from)}, the fewest possible"
  }
}

// Each is so many semitones above her key, and the third is in the other mode.
fn expect_suggestions(tab: BrowserTab, song: Song, names: Names) {
  if song.trip is not none { return }
  home = song.bench.home
  offered = [2, 1, 0, 6].flat_map(
    up => all_keys.filter(
      key => key.tonic() == (home.tonic() + up) % 12 and (key.mode == home.mode) == (up > 0)
    )
  )
  expect listed(tab, ".route h2") == "Stuck in {names.of(home)}?"
  expect tab.texts(css(".suggestion b")) == offered.map(key => names.of(key))
}

fn expect_shards(tab: BrowserTab, row: Str, chords: [Chord], key: Str) {
  expect tab.texts(css("{row} .shard-name")) == chords.map(chord => name(chord, key))
  expect tab.texts(css("{row} .numeral")) == chords.map(chord => numeral(chord, key))
  expect tab.texts(css("{row} .notes")) == chords.map(chord => notes(chord, key).join(" "))
}

// The tray lights its shard that would count for the next step, or else shows the step's own.
fn expect_lit(tab: BrowserTab, song: Song, names: Names, on_offer: [Chord]) {
  lit = song.cue().map(step => {
    keys = [step.role, step.next_role else step.role].map(role => names.of(role.key))
    counting = on_offer.first_where(
      chord => chord.triad() == step.role.chord().triad() and keys.all(key => fits(chord, key))
    )
    name(counting else step.role.chord(), keys[0])
  })

  expect listed(tab, ".tray .cue .shard-name") == (lit else "")
}

pub fn expect_tray(tab: BrowserTab, song: Song, names: Names) {
  (home, neighbor) = (names.of(song.bench.home), names.of(song.bench.neighbor))
  expect listed(tab, ".own h2") == "Shards of {home}"
  has_seventh = tab.is_checked("Sevenths")
  own = song.bench.home.roles(has_seventh).map(role => role.chord())
  expect_shards(tab, ".own", own, home)

  is_open =
    song.bench.held is some(held) and fits(held.chord(), home) and fits(held.chord(), neighbor)
  crossing = song.bench.neighbor.roles(has_seventh)
    .map(role => role.chord())
    .filter(chord => is_open and not fits(chord, home))
  expect_shards(tab, ".through", crossing, neighbor)
  expect tab.has_text(css(".through"), neighbor) == is_open
  expect_lit(tab, song, names, own)
}

// This opens the drawer of all the triads or sevenths, and shuts it again.
pub fn expect_drawer(tab: BrowserTab, song: Song, names: Names) {
  home = names.of(song.bench.home)
  all_chords = if tab.is_checked("Sevenths") { all_sevenths } else { all_triads }
  tab.click("All {all_chords.size}")
  expect listed(tab, ".tray h2") == "Those of {home} are lit"
  expect tab.texts(css(".everything .shard")).sorted()
    == all_chords.map(chord => name(chord, names.of(song.bench.after(chord).home))).sorted()
  expect tab.texts(css(".everything .shard:not(.foreign)")).sorted()
    == all_chords.filter(chord => fits(chord, home)).map(chord => name(chord, home)).sorted()
  expect_lit(tab, song, names, all_chords)

  for chord in all_chords {
    written_in = names.of(song.bench.after(chord).home)
    painted = name(chord, written_in)
    role = role_line(chord, names.of(song.bench.hear(chord).key), painted)
    expect tab.attribute(css("[aria-label='Play {painted}']"), "data-tip")
      == "{notes(chord, written_in).join(" ")}: {role}"
  }

  tab.click("Nearby")
}

pub fn expect_chart(tab: BrowserTab, song: Song, names: Names) {
  var shown = List<Text>(), written = "", pivots = List<Text>()
  for i, entry in entries_of(song) {
    (chord, key) = (entry.role.chord(), name_of(names.headings[i]))
    if i == 0 or names.headings[i - 1] != names.headings[i] {
      shown.push(key)
      written += "\n{key}: "
    } else {
      written += " | "
    }

    var analysis = if fits(chord, key) { numeral(chord, key) } else { "visitor" }
    if entry.next_role is some(next) {
      analysis += " = {numeral(chord, names.of(next.key))}"
      pivots.push(name(chord, key))
    }

    shown += [name(chord, key), analysis]
    written += "{name(chord, key)} ({analysis})"
  }

  expect tab.texts(css(".song h2, .song b, .song small")) == shown
  expect tab.texts(css(".song .turning b")) == pivots
  expect tab.texts(css(".heading button"))
    == names.offers().map(((_, other)) => "Write as {name_of(other)}")
  if song.bars.is_empty() { return }
  expect copied(tab) == written.strip_prefix("\n")
}

// The parts that follow a performance.
pub fn expect_scene(tab: BrowserTab, scene: Song, names: Names) {
  expect_wheel(tab, scene, names)
  expect_bench(tab, scene, names)
  expect_verdict(tab, scene, names)
  expect_route(tab, scene, names)
}

// The parts that she plays on from, which a performance leaves as they are.
pub fn expect_choices(tab: BrowserTab, song: Song, names: Names) {
  expect tab.value("Playing in") == names.of(song.bench.home)
  expect tab.value("Heading for") == (song.destination().map(key => names.of(key)) else "")
  expect_suggestions(tab, song, names)
  expect_tray(tab, song, names)
}

pub fn expect_page(tab: BrowserTab, song: Song, names: Names) {
  expect_choices(tab, song, names)
  expect_scene(tab, song, names)
  expect_chart(tab, song, names)
}
