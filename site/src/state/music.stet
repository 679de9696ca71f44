// Plays the notes of the beetle that's on the bench.
import browser
import ../drawing/tune { Note, notes_at }
import ./clock
import ./colony
import ./tending

pub var is_on = false

// A browser allows sound only after a click or a key press, so this is made when it's turned on.
var audio: AudioContext? = none

pub fn toggle() {
  if @audio is none and window.supports("AudioContext") { @audio = AudioContext() }
  @is_on = not @is_on
}

task play_along {
  run while @is_on and tending.is_here and not clock.is_blurred

  loop {
    (id, tick) = (colony.chosen.id, colony.chosen.motor.ticks)
    await until colony.chosen.id != id or colony.chosen.motor.ticks != tick
    if colony.chosen.id != id { continue }
    for note in notes_at(colony.chosen.design, colony.chosen.motor.ticks) { pluck(note) }
  }
}

fn pluck(note: Note) {
  context = @audio else return
  start = context.current_time + note.delay
  tone = OscillatorNode(context, frequency: note.frequency(), type: :triangle)
  volume = GainNode(context, gain: 0.0)
  volume.gain.set_value_at_time(0.0, start)
  volume.gain.linear_ramp_to_value_at_time(0.09, start + 0.005)
  volume.gain.exponential_ramp_to_value_at_time(0.0005, start + note.ring)
  tone.connect(volume)
  volume.connect(context.destination)
  tone.start(start)
  tone.stop(start + note.ring)
}
