// Whole sessions, with the entire page read back along the way.
import test_tabs { BrowserTab, open_tab }
import ./harmony { Chord, Mode }
import ./helpers { QuietSpeaker }
import ./page_model { Names, name_of }
import ./song { Song }
import ./spelling { WrittenKey }
import ./spelling_model
import ./synth { Speaker }

with test_tabs, Speaker = QuietSpeaker {}

// A tab, and what it should be showing. Each method does the same thing to both.
data Session { tab: BrowserTab, song: Song = Song {}, names: Names = Names {} }

fn Session.choose_home(edit self, key: WrittenKey) {
  @tab.type("Playing in", name_of(key))
  @song.jump_to(key.key())
  @names.choose(key)
}

fn Session.choose_destination(edit self, key: WrittenKey) {
  @tab.type("Heading for", name_of(key))
  @song.head_for(key.key())
  @names.choose(key)
}

fn Session.play(edit self, chord: Chord) {
  key = @names.of(@song.bench.after(chord).home)
  is_nearby = spelling_model.fits(chord, key)
  if not is_nearby { @tab.click("All 36") }
  @tab.click("Play {spelling_model.name(chord, key)}")
  if not is_nearby { @tab.click("Nearby") }
  @song.play(chord)
}

fn Session.expect_page(self) { page_model.expect_page(@tab, @song, @names) }

// Each of the 30 keys is also the destination once, and some routes cross from sharps to flats.
test "from each of the 30 keys, every name on the page is right all along a route" {
  set_time_limit(120s)
  (signature, mode) = (each(-7..=7), each(Mode.major, Mode.minor))
  home = WrittenKey { signature, mode }
  var session = Session { tab: open_tab("/") }
  session.choose_home(home)
  session.play(home.key().role(0).chord())
  session.expect_page()

  // The major chord a semitone up is a visitor in every key.
  session.play(Chord { root: (home.key().tonic() + 1) % 12, quality: :major })
  session.expect_page()

  session.choose_destination(WrittenKey { signature: (signature + 11) % 15 - 7, mode })
  session.expect_page()
  page_model.expect_drawer(session.tab, session.song, session.names)
  while session.song.cue() is some(step) {
    session.play(step.role.chord())
    session.expect_page()
  }
}
