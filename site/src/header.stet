// The title, and the settings beside it.
import ./studio
import ./synth { Instrument }

pub view Header() {
  <header>
    <hgroup>
      <h1>"Chords That Fit " <em>"Twice"</em></h1>
      <p>"Every key is a pot. Every chord is a shard."</p>
    </hgroup>
    <label>
      "Sound"
      <select value={studio.instrument} on.change={studio.choose_instrument(value)}>
        for it in Instrument.all { <option value={it.name}>{it.label}</option> }
      </select>
    </label>
  </header>
}
