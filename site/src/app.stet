import widgets/tooltips
import ./clay { Paints }
import ./header { Header }
import ./itinerary { Itinerary }
import ./keyboard
import ./shelf { BrowserCopier, Copier, Shelf }
import ./synth { Speaker, Synth }
import ./tray { Tray }
import ./wheel { Wheel }
import ./workbench { Workbench }

with Speaker = Synth {}, Copier = BrowserCopier {}

view Page() {
  <main class="studio dark" on.keydown={keyboard.press(event)}>
    <Paints/>
    <Header/>
    <Workbench/>
    <Itinerary/>
    <Tray/>
    <Shelf/>
    <Wheel/>
    <tooltips.Tooltips/>
  </main>
}
