// Whole sessions, with the entire page read back along the way.
import test_tabs { BrowserTab, css, open_tab, wait }
import ./harmony { Chord, Degree, Key, Mode, all_keys }
import ./helpers { QuietSpeaker, all_written_keys, listed, open_page, stored_song }
import ./page_model { Names, name_of }
import ./song { Song }
import ./spelling { WrittenKey }
import ./spelling_model
import ./synth { Speaker }
import ./voicing

with test_tabs, Speaker = QuietSpeaker {}

// A tab, and what it should be showing. Each method does the same thing to both.
data Session {
  tab: BrowserTab,
  song: Song = Song {},
  names: Names = Names {},
  history: List<(Song, Names)> = [],
  undone: List<(Song, Names)> = [],
  cleared: (Song, Names)? = none,
}

fn expect_heard(chord: Chord) {
  expect Speaker.sound.calls.last()?.args.frequencies
    == voicing.voice(chord).sorted().map(voicing.hertz)
}

fn Session.choose_home(edit self, key: WrittenKey) {
  @tab.type("Playing in", name_of(key))
  @song.jump_to(key.key())
  @names.choose(key)
}

fn Session.choose_destination(edit self, key: WrittenKey) {
  @tab.type("Heading for", name_of(key))
  @song.head_for(key.key())
  @names.choose(key)
}

fn Session.note_played(edit self, chord: Chord) {
  @song.play(chord)
  @names.write_down(@song.bars[@song.bars.size - 1])
  expect_heard(chord)
}

// The key that the tray spells a chord for.
fn Session.key_after(self, chord: Chord) -> Text { @names.of(@song.bench.after(chord).home) }

fn Session.play_from_open_drawer(edit self, chord: Chord) {
  helpers.play(@tab, spelling_model.name(chord, @key_after(chord)))
  @note_played(chord)
}

fn Session.play(edit self, chord: Chord) {
  is_nearby = spelling_model.fits(chord, @key_after(chord))
  if not is_nearby { helpers.open_all(@tab) }
  @play_from_open_drawer(chord)
  if not is_nearby { @tab.click("Nearby") }
}

fn Session.expect_page(self) {
  page_model.expect_page(@tab, @song, @names)
  expect @tab.is_visible("Bring back the cleared song")
    == (@song.bars.is_empty() and @cleared is not none)
}

// Each of the 30 keys is also the destination once, and some routes cross from sharps to flats.
test "from each of the 30 keys, every name on the page is right all along a route" {
  set_time_limit(120s)
  home = each(all_written_keys)
  (signature, mode) = (home.signature, home.mode)
  var session = Session { tab: open_tab("/") }
  session.choose_home(home)
  session.play(home.key().role(0).chord())
  session.expect_page()

  // The major chord a semitone up is a visitor in every key.
  session.play(Chord { root: (home.key().tonic() + 1) % 12, quality: :major })
  session.expect_page()

  // In a minor key, the diminished chord a semitone down is kept out by the raised note alone.
  if mode == :minor {
    session.play(Chord { root: (home.key().tonic() + 11) % 12, quality: :diminished })
    session.expect_page()
  }

  session.choose_destination(WrittenKey { signature: (signature + 11) % 15 - 7, mode })
  session.expect_page()
  page_model.expect_drawer(session.tab, session.song, session.names)
  while session.song.cue() is some(step) {
    session.play(step.role.chord())
    session.expect_page()
  }
}

type Move =
  | play_own(Degree)
  | play_neighbors(Degree)
  | play_any(Chord)
  | play_own_seventh(Degree)
  | play_neighbors_seventh(Degree)
  | play_dominant(Bool)
  | flip_switch
  | next_step
  | turn_down
  | chip(u8)
  | go_to(Key)
  | choose_home(WrittenKey)
  | choose_destination(WrittenKey)
  | rewrite(u8)
  | put_away
  | clear
  | bring_back
  | undo
  | redo
  | reload

fn Session.make(edit self, move: Move) {
  before = (copy @song, copy @names)
  (home, neighbor) = (@song.bench.home, @song.bench.neighbor)
  match move {
    :play_own(degree) => @play(home.role(degree).chord())
    :play_neighbors(degree) => @play(neighbor.role(degree).chord())
    :play_any(chord) => @play(chord)
    :play_own_seventh(degree) => @play(home.roles(has_seventh: true)[degree].chord())
    :play_neighbors_seventh(degree) => @play(neighbor.roles(has_seventh: true)[degree].chord())
    :play_dominant(has_seventh) => @play(home.dominant(has_seventh).chord())
    :flip_switch => @tab.click("Sevenths")
    :next_step => if @song.cue() is some(step) {
      @tab.click(css(".route .cue"))
      @note_played(step.role.chord())
    }
    :turn_down => if @song.next_pivot() is some(chord) {
      @tab.click("Not this chord")
      @song.turn_down(chord)
      expect @tab.is_visible("No other way is as short.") == (@song == before.0)
    }
    :chip(choice) => if @song.bench.held is some(held) {
      others = all_keys.filter(key => key.has(held.chord()) and key != home and key != neighbor)
      if others.is_empty() { return }
      at = Int(choice) % others.size
      @tab.click(css(".chip:nth-of-type({at + 1})"))
      @song.compare_with(others[at])
      expect @song.bench.neighbor == others[at]
    }
    :go_to(key) => {
      @tab.click("Go to {@names.of(key)}")
      @song.head_for(key)
    }
    :choose_home(key) => @choose_home(key)
    :choose_destination(key) => if key.key() != home { @choose_destination(key) }
    :rewrite(choice) => {
      offers = @names.offers()
      if offers.is_empty() { return }
      (first, name) = offers[Int(choice) % offers.size]
      @tab.click(css(".passage:has(#chord-{first}) button"))
      @names.rewrite(first, name, home)
    }
    :put_away => if @song.trip is not none {
      @tab.click("Put the route away")
      @song.end_trip()
    }
    :clear => if not @song.bars.is_empty() {
      @tab.click("Clear")
      @song.clear()
      @names.headings.clear()
      @cleared = before
    }
    :bring_back => if @song.bars.is_empty() and @cleared is some(kept) {
      @tab.click("Bring back the cleared song")
      (@song, @names) = kept
    }
    :undo => {
      @tab.press("ctrl+z")
      if @history.pop() is some(last) {
        @undone.push(before)
        (@song, @names) = last
      }

      return
    }
    :redo => {
      @tab.press("ctrl+shift+z")
      if @undone.pop() is some(next) {
        @history.push(before)
        (@song, @names) = next
        if @song.bars.is_empty() and not before.0.bars.is_empty() { @cleared = before }
      }

      return
    }
    :reload => {
      @tab.reload()
      @history.clear()
      @undone.clear()
    }
  }

  if (@song, @names) != before {
    @history.push(before)
    @undone.clear()
  }
}

// The pots and the bench follow each chord of a performance, and then it all goes back as it was.
fn Session.expect_performances(self) {
  if not @song.bars.is_empty() {
    var scene = Song { ..@song, bars: [] }
    @tab.click("Hear the song")
    wait(600ms)
    for position, bar in @song.bars {
      bench = page_model.bench_while_sounding(@song, position)
      scene = Song { ..scene, bars: scene.bars + [bar], bench }
      expect_heard(bar.role.chord())
      page_model.expect_scene(@tab, scene, @names.while_sounding(@song, position))
      page_model.expect_choices(@tab, @song, @names)
      wait(1200ms)
    }
  }

  if @song.cue() is not none {
    var scene = copy @song
    @tab.click("Hear the route")
    wait(600ms)
    while scene.cue() is some(step) {
      scene.play(step.role.chord())
      expect_heard(step.role.chord())
      page_model.expect_scene(@tab, scene, @names)
      wait(1200ms)
    }
  }

  @expect_page()
}

test "the whole page and its performances follow a route whose pivots are turned down" {
  set_time_limit(120s)
  (home, to) = each((0, 4), (6, 2), (-7, 10))
  mode = each(Mode.major, Mode.minor)
  var session = Session { tab: open_tab("/") }
  session.make(:choose_home(WrittenKey { signature: home, mode }))
  session.make(:go_to(Key { hour: to, mode: :major }))
  session.make(:play_own(0))
  for move in [Move.turn_down, :turn_down, :flip_switch, :reload] {
    session.make(move)
    session.expect_page()
  }

  session.expect_performances()
  for move in [Move.next_step, :turn_down, :next_step] {
    session.make(move)
    session.expect_page()
  }
}

test "the whole page follows pivots between relative keys that are named with sharps and flats" {
  set_time_limit(120s)
  (sharps, flats) = each((5, -7), (6, -6), (7, -5))
  var session = Session { tab: open_tab("/") }
  session.choose_home(WrittenKey { signature: sharps, mode: :major })
  session.make(:play_own(1))
  session.choose_home(WrittenKey { signature: flats, mode: :minor })
  session.make(:play_own(0))
  session.choose_home(WrittenKey { signature: sharps, mode: :major })
  session.expect_performances()
}

type Moves = List<Move> where 4 <= it.size <= 12

test "whatever she does, the whole page shows her song by the names that she chose" (moves: Moves) {
  set_time_limit(6m)
  var session = Session { tab: open_tab("/") }
  for move in moves { session.make(move) }
  session.expect_page()
  expect session.tab.is_disabled("Undo") == session.history.is_empty()
  expect session.tab.is_disabled("Redo") == session.undone.is_empty()
}

// The same move, but with any name that it chooses turned into one of a pot that has two.
fn among_two_names(move: Move) -> Move {
  signatures = [-7, -6, -5, 5, 6, 7]
  match move {
    :choose_home(key) =>
      :choose_home(WrittenKey { ..key, signature: signatures[(key.signature + 7) % 6] })
    :choose_destination(key) =>
      :choose_destination(WrittenKey { ..key, signature: signatures[(key.signature + 7) % 6] })
    else => move
  }
}

test "whatever she does among the keys with two names, the chart stays as she wrote it" (
  first: WrittenKey,
  moves: Moves,
) {
  set_time_limit(6m)
  var session = Session { tab: open_tab("/") }
  for move in [Move.choose_home(first), :play_own(0)] + moves {
    session.make(among_two_names(move))
  }

  page_model.expect_chart(session.tab, session.song, session.names)
  expect session.tab.value("Playing in") == session.names.of(session.song.bench.home)
}

fn expect_loose_shard(tab: BrowserTab, chord: Chord) {
  name = spelling_model.name(chord, listed(tab, ".label.home h2"))
  expect listed(tab, ".hovering") == name and listed(tab, ".wheel .shard-name") == name
  expect tab.name_of(css(".hovering")) == "Play the hovering {name}"
  if listed(tab, ".label.home .role") == "doesn’t fit" {
    expect listed(tab, ".verdict").ends_with(", so {name} is only a visitor.")
  }

  expect_heard(chord)
}

// A chord to play, perhaps after choosing a key, or after putting another pot on the bench.
data Turn { key: WrittenKey?, chip: u8?, chord: Chord }
type Turns = List<Turn> where 1 <= it.size <= 8

test "whatever is played, each chord is named for the key that the song is then in" (turns: Turns) {
  set_time_limit(6m)
  var session = Session { tab: open_page(shows_all: true) }
  for turn in turns {
    if turn.key is some(key) { session.choose_home(key) }
    if turn.chip is some(chip) { session.make(:chip(chip)) }
    session.play_from_open_drawer(turn.chord)
    expect_loose_shard(session.tab, turn.chord)
    expect stored_song(session.tab).bench == session.song.bench
  }

  page_model.expect_chart(session.tab, session.song, session.names)
  session.tab.click("Hear the song")
  wait(600ms)
  for turn in turns {
    expect_loose_shard(session.tab, turn.chord)
    wait(1200ms)
  }
}

test "Undo and then Redo leave the song exactly as it was, whatever the step" {
  set_time_limit(120s)
  (f_sharp, e_flat) =
    (WrittenKey { signature: 6, mode: :major }, WrittenKey { signature: -6, mode: :minor })
  moves: List<Move> = [
    :choose_home(f_sharp),
    :play_own(0),
    :chip(0),
    :choose_destination(e_flat),
    :turn_down,
    :next_step,
    :rewrite(0),
    :go_to(Key { hour: 1, mode: :major }),
    :play_any(Chord { root: 0, quality: :major }),
    :put_away,
    :clear,
  ]
  var session = Session { tab: open_tab("/") }, saves = List<Song>()
  for move in moves {
    session.make(move)
    saves.push(stored_song(session.tab))
  }

  expect session.history.size == moves.size
  for _ in moves { session.make(:undo) }
  for save in saves {
    session.make(:redo)
    session.expect_page()
    expect stored_song(session.tab) == save
  }

  expect session.tab.is_disabled("Redo")
}

test "whatever she does after Clear, the song last cleared comes back whole while the chart is empty" {
  set_time_limit(120s)
  var session = Session { tab: open_tab("/") }
  session.make(:choose_home(WrittenKey { signature: -6, mode: :major }))
  session.make(:play_own(0))
  session.make(:choose_destination(WrittenKey { signature: 7, mode: :minor }))
  session.make(:next_step)
  session.make(:clear)

  afterward: List<List<Move>> = [
    [],
    [
      :choose_home(WrittenKey { signature: 6, mode: :major }),
      :go_to(Key { hour: 2, mode: :minor }),
    ],
    [:play_own(4), :undo],
    [:undo, :redo],
    [:undo, :undo, :undo, :undo],
    [:bring_back, :undo],
    [:reload, :bring_back, :play_own(3), :undo, :undo],
    [:play_own(4), :clear],
    [:play_own(4), :clear, :undo, :undo, :undo, :redo],
  ]
  for move in afterward[each(0..9)] + [:reload] { session.make(move) }
  expect session.tab.is_visible("Bring back the cleared song")
  for move in [Move.bring_back, :reload] { session.make(move) }
  expect not session.song.bars.is_empty()
  session.expect_page()
}

test "renaming any pot from either picker changes neither the chart nor its playback" {
  set_time_limit(120s)
  (signature, other) = each((5, -7), (-7, 5), (6, -6), (-6, 6), (7, -5), (-5, 7))
  (mode, relative) = each((Mode.major, Mode.minor), (Mode.minor, Mode.major))
  home = WrittenKey { signature, mode }
  var session = Session { tab: open_tab("/") }

  // A route's pivot leads her in, and a visitor follows.
  session.choose_home(WrittenKey { signature: 3, mode })
  session.choose_destination(home)
  while session.song.bench.home != home.key() { session.make(:next_step) }
  session.make(:play_own(0))
  session.play(Chord { root: (home.key().tonic() + 1) % 12, quality: :major })

  if mode == :major {
    session.choose_home(WrittenKey { signature: other, mode })
  } else {
    session.choose_destination(WrittenKey { signature: other, mode: relative })
  }

  session.make(:play_own(3))
  session.expect_performances()

  // The pickers and the tray are for playing on, so they keep the names that she chose.
  session.tab.click("Hear the song")
  wait(1200ms * (session.song.bars.size - 2) + 600ms)
  expect session.tab.value("Playing in") == session.names.of(session.song.bench.home)
  page_model.expect_tray(session.tab, session.song, session.names)
  page_model.expect_drawer(session.tab, session.song, session.names)
}

// Generated sessions seldom play more than eight chords, or stay where the sharps meet the flats.
test "a long session among the keys with two names, under each way of naming them" {
  set_time_limit(120s)
  var session = Session { tab: open_tab("/") }
  for signature in [each(7, -5), each(6, -6), each(5, -7)] {
    session.make(:choose_home(WrittenKey { signature, mode: :major }))
  }

  // From B major she crosses by ear into F♯ major and B♭ minor. Then she heads for E major, takes a
  // wrong turn on the way, and goes back on it.
  moves: List<Move> = [
    :play_own(0),
    :play_neighbors(4),
    :play_own(2),
    :chip(2),
    :play_neighbors(1),
    :play_any(Chord { root: 2, quality: :minor }),
    :chip(0),
    :go_to(Key { hour: 4, mode: :major }),
    :next_step,
    :play_own(0),
    :reload,
    :play_own(4),
    :chip(1),
    :play_neighbors(4),
    :undo,
    :play_own(5),
  ]
  var homes = List<Int>()
  for move in moves {
    session.make(move)
    session.expect_page()
    if homes.last() != session.song.bench.home.hour { homes.push(session.song.bench.home.hour) }
  }

  expect homes == [5, 6, 7, 5, 6, 5] and session.song.bars.size == 9
  session.expect_performances()
  session.make(:clear)
  session.expect_page()
}
