import ./clay { Paints }
import ./tray { Tray }
import ./wheel { Wheel }

view Page() {
  <main class="studio dark">
    <Paints/>
    <h1>"Chords That Fit Twice"</h1>
    <Tray/>
    <Wheel/>
  </main>
}
