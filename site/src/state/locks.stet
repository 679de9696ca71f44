// The two locks by which windows settle which of them tends the nest. They're the browser's, and
// need no room on the device.
//
// A window that wants the nest steals the turn from whichever has it. That one saves, and then lets
// go of the pen, which the new one has been waiting for. The pen is never stolen, so no two can
// both save.
import browser

// Only this allows a save. A window that tends the nest has it, except while it rests out of sight.
pub var has_pen = false

// Takes the turn from any window that has it, and returns when another takes it from this one.
pub fn hold_turn() {
  await hold_lock("nest.turn", steal: true, on_held: () => {})
}

// Waits for the pen, and holds it until the caller is stopped.
pub fn hold_pen(on_held: fn()) {
  on_exit(() => @has_pen = false)
  await hold_lock("nest.pen", steal: false, on_held: () => {
    @has_pen = true
    on_held()
  })
}

// Holds a lock until the caller is stopped, and returns only if it's stolen.
fn hold_lock(name: Str, steal: Bool, on_held: fn()) {
  _ = await navigator.locks.request(name, LockOptions(steal: steal), _ => {
    on_held()
    await until false
  }) catch error {
    if error.name == "AbortError" { return }
  }

  // The browser gives this page no locks, so each window has to tend for itself.
  on_held()
  await until false
}
