// The music box. The clock tells it what to play.
import ../drawing/tune { notes_at }
import ../rules/beetle { Beetle }
import ./speaker { Speaker }

pub var is_on = false

pub fn toggle() {
  Speaker.switch_on()
  @is_on = not @is_on
}

// Plays the notes of the tick that this beetle is on.
pub fn play(beetle: Beetle) {
  if not @is_on { return }
  for note in notes_at(beetle.design, beetle.motor.ticks) { Speaker.pluck(note) }
}
