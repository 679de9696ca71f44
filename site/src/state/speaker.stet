// Where the music box's notes come out. It's a port so that a test can listen.
import browser
import ../drawing/tune { Note }

pub port Speaker {
  switch_on()
  pluck(note: Note)
}

pub data BrowserSpeaker {}

pub BrowserSpeaker is Speaker {
  fn switch_on(self) { open_audio() }
  fn pluck(self, note: Note) { sound(note) }
}

// A browser allows sound only after a click or a key press, so this is made when it's turned on.
var audio: AudioContext? = none

fn open_audio() {
  if @audio is none and window.supports("AudioContext") { @audio = AudioContext() }
}

fn sound(note: Note) {
  context = @audio else return
  start = context.current_time + note.delay
  tone = OscillatorNode(context, frequency: note.frequency(), type: :triangle)
  volume = GainNode(context, gain: 0.0)
  volume.gain.set_value_at_time(0.0, start)
  volume.gain.linear_ramp_to_value_at_time(0.09, start + 0.005)
  volume.gain.exponential_ramp_to_value_at_time(0.0005, start + note.ring)
  tone.connect(volume)
  volume.connect(context.destination)
  tone.start(start)
  tone.stop(start + note.ring)
}
