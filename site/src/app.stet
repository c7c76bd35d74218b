import ./clay { Paints }
import ./tray { Tray }
import ./wheel { Wheel }
import ./workbench { Workbench }

view Page() {
  <main class="studio dark">
    <Paints/>
    <h1>"Chords That Fit Twice"</h1>
    <Workbench/>
    <Tray/>
    <Wheel/>
  </main>
}
