import widgets/dialog
import widgets/tabs
import widgets/toasts
import widgets/tooltips
import ./state/clock
import ./state/keys
import ./state/locks
import ./state/rooms { Room }
import ./state/saving
import ./state/speaker { BrowserSpeaker, Speaker }
import ./state/tending
import ./views/bench { Bench }
import ./views/body { Paints }
import ./views/cabinet { Cabinet }
import ./views/controls { Controls }
import ./views/guide { Guide }
import ./views/hatchery { Hatchery }
import ./views/tray { Tray }

with Speaker = BrowserSpeaker {}

// Only the window that tends the nest ever saves it, as `write` requires. A lock counts as a use of
// storage, though it stores nothing.
claim never uses Storage.set except [saving.write, locks.hold_lock]

// A note comes only from running a beetle on, and never from a save or anything else that changes
// the nest.
claim never uses Speaker.pluck except [clock.run, clock.skip_to]

view Page() {
  <div class="workshop dark" on.keydown={keys.press(event)}>
    <header class="masthead">
      <hgroup>
        <h1>"A Nest of Clockwork Beetles"</h1>
        <p>"Wind them, watch their gears, and breed new ways to walk."</p>
      </hgroup>
      <tabs.Tabs
        id="rooms"
        aria-label="Rooms"
        items={Room.all}
        selected={rooms.room}
        on.select={rooms.enter(value)}
      >
        view label(room) { {room.title} }
      </tabs.Tabs>
      <Controls/>
    </header>
    <main>
      if tending.is_elsewhere {
        <div class="panel watching" role="alert">
          <p>"Another window has taken over the nest"</p>
          <button class="primary" on.click={tending.take_over()}>"Tend it here"</button>
        </div>
      } else if tending.is_held_up {
        <div class="panel watching" role="alert">
          <p>"Waiting for another window to hand over the nest"</p>
        </div>
      }
      <Tray/>
      <tabs.Panel id="rooms">
        match rooms.room {
          :bench => <Bench key={rooms.on_bench.id} beetle={rooms.on_bench}/>
          :hatchery => <Hatchery/>
          :cabinet => <Cabinet/>
        }
      </tabs.Panel>
    </main>
    if rooms.is_guide_open { <Guide on.close={rooms.show_guide(false)}/> }
    <Paints/>
    <dialog.ConfirmDialog/>
    <toasts.ToastList/>
    <tooltips.Tooltips/>
  </div>
}
