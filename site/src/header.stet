// The title, and the settings beside it.
import ./help { Help }
import ./key_picker { KeyPicker }
import ./sound
import ./synth { Instrument }

pub view Header() {
  <header>
    <hgroup>
      <h1>"Chords That Fit " <em>"Twice"</em></h1>
      <p>"Every key is a pot. Every chord is a shard."</p>
    </hgroup>
    <KeyPicker sets={:home}/>
    <KeyPicker sets={:destination}/>
    <label>
      "Sound"
      <select value={sound.instrument} on.change={sound.choose_instrument(value)}>
        for it in Instrument.all { <option value={it.name}>{it.label}</option> }
      </select>
    </label>
    <Help/>
  </header>
}
