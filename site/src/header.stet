// The title, and the settings beside it.
import ./harmony { Key, Mode }
import ./help { Help }
import ./keyboard
import ./sound
import ./spelling { WrittenKey }
import ./studio
import ./synth { Instrument }

pub view Header() {
  // She may have crossed into it already, and has to be able to arrow or type her way back to it.
  live destination =
    studio.before_choice.destination().map(it => studio.before_choice.spelling.written(it))

  <header>
    <hgroup>
      <h1>"Chords That Fit " <em>"Twice"</em></h1>
      <p>"Every key is a pot. Every chord is a shard."</p>
    </hgroup>
    <KeyPicker
      label="Playing in"
      chosen={studio.current.bench.home}
      on.choose={if value is some(home) { studio.choose_home(home) }}
    />
    <KeyPicker
      label="Heading for"
      chosen={studio.current.destination()}
      blank="Nowhere yet"
      barred={studio.current.bench.home}
      spared={@destination}
      on.choose={studio.choose_destination(value)}
    />
    <label>
      "Sound"
      <select value={sound.instrument} on.change={sound.choose_instrument(value)}>
        for it in Instrument.all { <option value={it.name}>{it.label}</option> }
      </select>
    </label>
    <Help/>
  </header>
}

// In the order of their tonics, which is easier to search than the circle of fifths.
fn written_keys(mode: Mode) -> List<WrittenKey> {
  List
    .filled_by(15, i => WrittenKey { signature: i - 7, mode })
    .sorted_by(it => (Int(it.note(0).letter), it.note(0).accidental.semitones))
}

fn key_named(name: Str) -> WrittenKey? {
  Mode.all.flat_map(written_keys).first_where(it => it.name() == name)
}

view KeyPicker(
  label: Str,
  chosen: Key?,
  blank: Str = "",
  barred: Key? = none,
  spared: WrittenKey? = none,
  on.choose: WrittenKey?,
) {
  live name = chosen.map(it => studio.current.spelling.key_name(it)) else ""

  // An option that's picked with no key down comes from the open list, and is a choice by itself.
  var is_key_down = false

  <label>
    {label}
    <select
      value={@name}
      on.keydown={
        @is_key_down = keyboard.picks_option(event)
        if @is_key_down { studio.keep_choice_open(keyboard.pause_after_name) }
      }
      on.keyup={@is_key_down = false}
      on.blur={studio.finish_choice()}
      on.change={
        if not @is_key_down { studio.finish_choice() }
        on.choose(key_named(value))
      }
    >
      if not blank.is_empty() { <option value="">{blank}</option> }
      for mode in Mode.all {
        <optgroup label={mode.name}>
          for it in written_keys(mode) key it {
            <option value={it.name()} disabled={barred == it.key() and spared != it}>
              {it.name()}
            </option>
          }
        </optgroup>
      }
    </select>
  </label>
}
