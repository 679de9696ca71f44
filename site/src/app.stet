import widgets/dialog
import widgets/tabs
import widgets/toasts
import widgets/tooltips
import ./state/colony
import ./state/rooms { Room }
import ./views/bench { Bench }
import ./views/body { Paints }
import ./views/cabinet { Cabinet }
import ./views/controls { Controls }
import ./views/hatchery { Hatchery }
import ./views/tray { Tray }

view Page() {
  <div class="workshop dark">
    <header class="masthead">
      <h1><small>"A Nest of "</small>"Clockwork Beetles"</h1>
      <tabs.Tabs
        id="rooms"
        aria-label="Rooms"
        items={Room.all}
        selected={rooms.room}
        on.select={rooms.enter(value)}
      >
        view label(room) { {room.title} }
      </tabs.Tabs>
      <Controls/>
    </header>
    <main>
      <Tray/>
      <tabs.Panel id="rooms">
        match rooms.room {
          :bench => <Bench key={colony.chosen.id} beetle={colony.chosen}/>
          :hatchery => <Hatchery/>
          :cabinet => <Cabinet/>
        }
      </tabs.Panel>
    </main>
    <Paints/>
    <dialog.ConfirmDialog/>
    <toasts.ToastList/>
    <tooltips.Tooltips/>
  </div>
}
