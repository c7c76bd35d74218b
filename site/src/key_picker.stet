// The two pickers at the top of the page.
//
// A closed select picks an option at each letter or arrow. Those are only tried out, and the choice
// becomes a step of Undo when she pauses, leaves the picker or changes the song in some other way.
import ./harmony { Key, Mode }
import ./song { Song }
import ./spelling { WrittenKey }
import ./studio
import ./typeahead

pub table Setting | label: Str {
  home            | "Playing in"
  destination     | "Heading for"
}

fn Setting.key_in(self, song: Song) -> Key? {
  match self {
    :home => song.bench.home
    :destination => song.destination()
  }
}

// She can't head for the key that she's in. But she may have crossed into her destination already,
// and has to be able to arrow or type her way back to it.
fn Setting.barred_keys(self, song: Song, before_choice: Song) -> List<WrittenKey> {
  if self == :home { return [] }
  destination = before_choice.destination().map(it => before_choice.spelling.written(it))
  [false, true]
    .map(prefers_flats => WrittenKey.of(song.bench.home, prefers_flats))
    .filter(it => destination != it)
}

// `chosen` is none for "Nowhere yet".
fn Setting.apply(self, edit song: Song, chosen: WrittenKey?) {
  if chosen is some(name) {
    match self {
      :home => song.jump_to(name.key())
      :destination => song.head_for(name.key())
    }

    song.spelling.adopt(name)
  } else if self == :destination and song.destination() is not none {
    song.end_trip()
  }
}

// Whether a letter or an arrow is down. An option that's picked with none comes from the open list.
var is_keying = false

action end_choice_after_pause() {
  restart if running

  await sleep(typeahead.pause)
  end_choice()
}

pub fn end_choice() {
  @is_keying = false
  studio.finish_step()
}

fn pick(setting: Setting, chosen: WrittenKey?) {
  if @is_keying {
    studio.try_out(it => setting.apply(edit it, chosen))
  } else {
    studio.change(it => setting.apply(edit it, chosen))
  }
}

// In the order of their tonics, which is easier to search than the circle of fifths.
fn written_keys(mode: Mode) -> List<WrittenKey> {
  List
    .filled_by(15, i => WrittenKey { signature: i - 7, mode })
    .sorted_by(it => (Int(it.note(0).letter), it.note(0).accidental.semitones))
}

fn key_named(name: Str) -> WrittenKey? {
  Mode.all.flat_map(written_keys).first_where(it => it.name() == name)
}

pub view KeyPicker(sets: Setting) {
  live name = sets.key_in(studio.current).map(it => studio.current_names.key_name(it)) else ""
  live barred = sets.barred_keys(studio.current, before_choice: studio.settled)

  <label>
    {sets.label}
    <select
      value={@name}
      on.keydown={
        @is_keying = typeahead.picks_option(event)
        if @is_keying { end_choice_after_pause() }
      }
      on.keyup={@is_keying = false}
      on.blur={end_choice()}
      on.change={pick(sets, key_named(value))}
    >
      if sets == :destination { <option value="">"Nowhere yet"</option> }
      for mode in Mode.all {
        <optgroup label={mode.name}>
          for it in written_keys(mode) key it {
            <option value={it.name()} disabled={@barred.has(it)}>{it.name()}</option>
          }
        </optgroup>
      }
    </select>
  </label>
}
