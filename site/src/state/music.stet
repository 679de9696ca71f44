// Plays the notes of the beetle that's on the bench.
import ../drawing/tune { notes_at }
import ./clock
import ./colony
import ./speaker { Speaker }

pub var is_on = false

pub fn toggle() {
  Speaker.switch_on()
  @is_on = not @is_on
}

// Calls `run_on`, and plays the tick that it takes the beetle to. Watching the beetle's count
// wouldn't do, since another window's save changes that too.
pub fn accompany(run_on: fn()) {
  before = colony.chosen.motor.ticks
  run_on()
  reached = colony.chosen.motor.ticks
  if @is_on and not clock.is_blurred and reached > before {
    for note in notes_at(colony.chosen.design, reached) { Speaker.pluck(note) }
  }
}
