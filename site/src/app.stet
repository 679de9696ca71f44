import widgets/dialog
import widgets/tooltips
import ./state/colony
import ./views/bench { Bench }
import ./views/body { Paints }
import ./views/controls { Controls }
import ./views/tray { Tray }

view Page() {
  <div class="workshop dark">
    <header class="masthead">
      <h1><small>"A Nest of "</small>"Clockwork Beetles"</h1>
      <Controls/>
    </header>
    <main>
      <Tray on.pick={colony.choose(value)}/>
      <Bench key={colony.chosen.id} beetle={colony.chosen}/>
    </main>
    <Paints/>
    <dialog.ConfirmDialog/>
    <tooltips.Tooltips/>
  </div>
}
