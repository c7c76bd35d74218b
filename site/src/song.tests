import ./harmony { all_keys }
import ./pottery { assemble }
import ./route_model { shortest_routes }

fn key_named(name: Str) -> Key {
  all_keys.first_where(key => PotNames {}.key_name(key) == name) else panic("no such key")
}

fn play_all(edit song: Song, names: Str) {
  roles = all_keys.flat_map(key => key.roles())
  for name in names.words() {
    role = roles.first_where(it => PotNames {}.chord_name(it) == name) else panic("no such chord")
    song.play(role.chord())
  }
}

fn song_of(names: Str, heading_for: Str = "C major") -> Song {
  var song = Song {}
  song.head_for(key_named(heading_for))
  play_all(edit song, names)
  song
}

fn keys_after(names: Str) -> Text {
  after = song_of(names).bench
  "{PotNames {}.key_name(after.home)}, {PotNames {}.key_name(after.neighbor)}"
}

fn names_of(roles: [Role]) -> Text { roles.map(role => PotNames {}.chord_name(role)).join(" ") }

fn still_to_play(song: Song) -> Text {
  trip = song.trip else return "no trip"
  names_of(trip.steps()[trip.done..].map(step => step.role))
}

expect keys_after("C Am") == "C major, G major"
expect keys_after("F Am") == "C major, F major"
expect keys_after("B°") == "C major, A minor"
expect keys_after("B° G") == "C major, G major"
expect keys_after("C Am D") == "G major, C major"
expect keys_after("C Am D G F") == "C major, G major"

test "a foreign chord with no shared chord before it doesn't change the key" {
  expect keys_after("D") == "C major, G major"
  expect keys_after("C E E A") == "C major, A major"
}

test "a pot has only the last eight chords" {
  on_g = assemble(key_named("G major"), song_of("Em Am F C C Dm C C").recent_chords())
  expect names_of(on_g) == "Em Am C"
  later = assemble(key_named("G major"), song_of("Em Am F C C Dm C C G").recent_chords())
  expect names_of(later) == "Am C G"
}

test "other chords of the key leave a route as it was" {
  expect still_to_play(song_of("F Em D G", heading_for: "E major")) == "F♯m B7 E"
}

test "a wrong turn gets a new route" {
  expect still_to_play(song_of("F B♭", heading_for: "E major")) == "Gm A B7 E"
}

test "arriving another way leaves only the cadence" {
  expect still_to_play(song_of("C Bm", heading_for: "G major")) == "D7 G"
  expect still_to_play(song_of("C D", heading_for: "G major")) == "G"
}

test "a finished trip goes at the next chord" {
  expect still_to_play(song_of("Am D G", heading_for: "G major")) == ""
  expect still_to_play(song_of("Am D G G", heading_for: "G major")) == "no trip"
}

test "between any two keys, playing the lit shards arrives in the fewest changes, on the tonic" {
  for from in all_keys {
    for to in all_keys.filter(key => key != from) {
      var song = Song {}, changes = 0
      song.jump_to(from)
      song.head_for(to)
      while song.cue() is some(step) {
        home = song.bench.home
        song.play(step.role.chord())
        if song.bench.home != home { changes += 1 }
        expect song.bars.size <= 4
      }

      expect song.bench.home == to and song.bench.held == to.role(0)
      expect changes == route.fewest_changes(from, to) and song.bars.size == changes + 2
    }
  }
}

fn pivots_of(song: Song) -> List<(Chord, Key)> {
  (song.trip?.pivots() else []).map(pivot => (pivot.from.chord(), pivot.to.key))
}

// Turns down the next pivot until no route is left, and does the same after playing each on offer.
// `routes` are those that are still open, best first.
fn expect_offers(take song: Song, take routes: List<List<(Chord, Key)>>) {
  while song.next_pivot() is some(chord) {
    at = song.trip?.done else panic("there's no trip")
    expect pivots_of(song) == routes[0]

    // The wheel would draw one tag on the other if a route turned back on itself.
    turns = (song.trip?.pivots() else []).map(pivot => pivot.from.key.hours_to(pivot.to.key))
    expect turns.all(hours => hours >= 0) or turns.all(hours => hours <= 0)

    var played = copy song
    played.play(chord)
    expect_offers(played, routes.filter(pivots => pivots[at] == routes[0][at]))

    before = copy song
    song.turn_down(chord)
    routes.retain(pivots => pivots[at].0 != chord)
    if routes.is_empty() {
      expect song == before
      return
    }

    expect song.is_on_course() and song.bars == before.bars and song.trip?.done == at
    expect song.bench == Bench { home: before.bench.home, neighbor: routes[0][at].1 }
  }
}

test "from every point of every route, turning down pivots offers each way that's as short in turn" {
  set_time_limit(120s)
  from = each(all_keys)
  for to in all_keys.filter(key => key != from) {
    var song = Song {}
    song.jump_to(from)
    song.head_for(to)
    routes = shortest_routes(from, to, first_stop: song.bench.neighbor)
    expect_offers(song, routes)
  }
}

test "only the next step can be turned down, and only if it's a pivot" {
  (played, root, quality) = each(
    ("", 6, harmony.Quality.minor),
    ("Em", 4, harmony.Quality.minor),
    ("Em F♯m B", 4, harmony.Quality.major),
  )
  var song = song_of(played, heading_for: "E major")
  song.turn_down(Chord { root, quality })
  expect song == song_of(played, heading_for: "E major")
}

test "a saved route with no way left starts afresh, to the same destination" {
  fresh = song_of("", heading_for: "C minor")
  trip = fresh.trip.map(it => Trip { ..it, turned_down: [Chord { root: 7, quality: :major }] })
  expect Song { ..fresh, trip }.resumed() == fresh
}

type Move = play(Chord) | follow | turn_down | head_for(Key) | jump_to(Key) | compare_with(Key)

test "whatever is done, the rest of the route starts at home and is a shortest one" (
  moves: List<Move>,
) {
  var song = Song {}
  for move in moves {
    match move {
      :play(chord) => {
        song.play(chord)
        expect song.recent_chords().last() == chord
      }
      :follow => if song.cue() is some(step) { song.play(step.role.chord()) }
      :turn_down => if song.next_pivot() is some(chord) { song.turn_down(chord) }
      :head_for(key) => song.head_for(key)
      :jump_to(key) => song.jump_to(key)
      :compare_with(key) => song.compare_with(key)
    }

    expect song.bench.home != song.bench.neighbor
    trip = song.trip else continue
    changes = trip.steps()[trip.done..].count(step => step.next_role is not none)
    expect changes == route.fewest_changes(song.bench.home, trip.to)
    expect (song.cue()?.role.key else trip.to) == song.bench.home
    expect not pivots_of(song).any(((chord, _)) => trip.turned_down.has(chord))
  }
}
