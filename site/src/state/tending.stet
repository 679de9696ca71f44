// Which window tends the nest. Every other one only watches.
//
// The windows settle this by two of the browser's locks, which need no room on the device. One that
// wants the nest steals the turn from whichever has it. That one saves, and then lets go of the
// pen, which the new one has been waiting for. The pen is never stolen, so no two can both save.
import browser
import ./colony

type Duty = waiting | held_up | tending | watching

var duty = Duty.waiting
var is_shown = Window.is_visible()

pub live is_here = @duty == :tending
pub live is_elsewhere = @duty == :watching
pub live is_held_up = @duty == :held_up

// Only this allows a save. A window that tends the nest has it, except while it rests out of sight.
pub var has_pen = false

pub fn take_over() {
  if @duty == :watching { @duty = :waiting }
  hold_turn.restart()
}

task take_over_when_shown {
  loop {
    await Window.wait_for(["visibilitychange"])
    @is_shown = Window.is_visible()
    if @is_shown { take_over() }
  }
}

task hold_turn {
  await hold_lock("nest.turn", steal: true, on_held: () => {})
  colony.hand_over()
  @duty = :watching
}

// A phone puts a hidden window to sleep, so it mustn't keep the pen for longer than it needs to.
task hold_pen {
  run while @duty != :watching and (@is_shown or colony.has_unsaved)

  on_exit(() => @has_pen = false)
  await hold_lock("nest.pen", steal: false, on_held: () => {
    @has_pen = true
    @duty = :tending
  })
}

// The wait is usually too short to be worth mentioning.
task own_up_to_waiting {
  run while @duty == :waiting and @is_shown

  await sleep(1s)
  @duty = :held_up
}

// Holds a lock until the caller is stopped, and returns only if it's stolen.
fn hold_lock(name: Str, steal: Bool, on_held: fn()) {
  _ = await navigator.locks.request(name, LockOptions(steal: steal), _ => {
    on_held()
    await until false
  }) catch error {
    if error.name == "AbortError" { return }
  }

  // The browser gives this page no locks, so each window has to tend for itself.
  on_held()
  await until false
}
