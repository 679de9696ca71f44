// Keeps the nest on the device. Every change to it, and every tick, comes through here.
import storage
import widgets/toasts
import ../rules/cabinet { Specimen }
import ../rules/nest { Nest, read_saved }
import ./locks

// A slot that has failed to save stops following the device. So the nest is read from one that
// never saves, and is written through another.
live saved = storage.slot("nest", Nest(), from_text: read_saved, on.outside_change: drop_unsaved())
live writer = storage.slot("nest", Nest(), from_text: read_saved)

// Ticks come too fast to save each one, so they're added to the saved nest in batches. A run gives
// the same result however it's split up.
var unsaved_ticks: Size = 0

// The nest that the device had no room for, which has to be tried again.
var unsaved_nest: Nest? = none

pub live has_unsaved = @unsaved_ticks > 0 or @unsaved_nest is not none

// The saved nest, with all that's still to be saved.
pub live latest = after(@unsaved_nest else @saved.value, @unsaved_ticks)

fn after(start: Nest, ticks: Size) -> Nest {
  var later = copy start
  later.run(ticks)
  later
}

pub fn add_ticks(ticks: Size) {
  if locks.has_pen { @unsaved_ticks += ticks }
}

// Changes the nest that's on the screen, and saves it. It does nothing, and returns none, unless
// this window tends the nest.
pub fn change<R: Owned>(make_change: pure fn(edit Nest) -> R) -> R? {
  @saved.read_again()
  if not locks.has_pen { return none }

  // Habits are collected first too, in case the change retires a beetle that has just shown one.
  var changed = copy @latest
  var specimens = changed.collect_specimens()
  outcome = make_change(edit changed)
  specimens.append(changed.collect_specimens())
  write(changed)
  announce(specimens)
  outcome
}

fn write(take changed: Nest) {
  proved require locks.has_pen

  @unsaved_ticks = 0
  @unsaved_nest = none
  @writer.set(changed)

  // `saved` would hear of this only a moment later, and show an old nest until then.
  if @writer.has_failed { @unsaved_nest = changed } else { @saved.read_again() }
}

fn save() {
  if @has_unsaved {
    _ = change(_ => {})
  }
}

// A window that has been asleep hasn't heard what the others have saved.
task catch_up {
  run while locks.has_pen

  @saved.read_again()
}

// The last thing that a window does before another tends the nest.
pub fn hand_over() {
  save()
  drop_unsaved()
}

// Once another window has the nest, saving these would undo its work or move its clock.
fn drop_unsaved() {
  @unsaved_ticks = 0
  if @unsaved_nest.take() is none { return }
  toasts.show(
    "A change was lost. The device had no room for it when another window took over.",
    kind: :warning,
    duration: 0s,
  )
}

fn announce(specimens: [Specimen]) {
  for specimen in specimens {
    toasts.show(
      "{specimen.name} has earned a place in the cabinet: {specimen.habit.title()}.",
      kind: :success,
    )
  }
}

task save_each_second {
  run while @has_unsaved

  loop {
    await sleep(1s)
    save()
  }
}

// The page may never run again.
task save_on_leaving {
  loop {
    await Window.wait_for(["visibilitychange", "pagehide"])
    save()
  }
}

task own_up_to_damage {
  run while @saved.is_unreadable

  toasts.show(
    "The saved nest couldn't be read, so this is a new one.",
    kind: :warning,
    duration: 0s,
  )
}
