// Plays the notes of the beetle that's on the bench.
import ../drawing/tune { notes_at }
import ./clock
import ./colony
import ./speaker { Speaker }
import ./tending

pub var is_on = false

pub fn toggle() {
  Speaker.switch_on()
  @is_on = not @is_on
}

task play_along {
  run while @is_on and tending.is_here and not clock.is_blurred

  loop {
    (id, tick) = (colony.chosen.id, colony.chosen.motor.ticks)
    await until colony.chosen.id != id or colony.chosen.motor.ticks != tick
    if colony.chosen.id != id { continue }
    for note in notes_at(colony.chosen.design, colony.chosen.motor.ticks) { Speaker.pluck(note) }
  }
}
