// The music box: each lever plucks a note, so a beetle's ratios can be heard as well as seen.
import ../rules/beetle { Design }
import ../rules/train { Job }
import ../rules/wheel { Tick }

// `pitch` counts steps up a pentatonic scale, in which any notes sound well together. The times
// are in seconds.
pub data Note { pitch: Size, ring: F64, delay: F64 = 0.0 }

table voice(job: Job) -> Note {
  :step  => Note { pitch: 0, ring: 0.25 }
  :turn  => Note { pitch: 5, ring: 0.6 }
  :blink => Note { pitch: 12, ring: 0.4 }
  :wings => Note { pitch: 8, ring: 1.4 }
}

// Each peg on a wheel has its own note, and a flourish is a run up the scale.
pub fn notes_at(design: Design, tick: Tick) -> List<Note> {
  var notes = List<Note>()
  for job in Job.all {
    wheel = design.train.wheel(job)
    peg = wheel.peg_at(tick) else continue
    rank = wheel.pegs.count(other => other.tooth < peg.tooth)
    notes.push(Note { ..voice(job), pitch: voice(job).pitch + rank })
  }

  if design.flourishes_at(tick) {
    for at in 0..7 {
      notes.push(Note { pitch: 10 + at, ring: 1.2, delay: 0.06 * F64(at) })
    }
  }

  notes
}

pub fn Note.frequency(self) -> F64 {
  semitones = 12 * (@pitch / 5) + [0, 2, 4, 7, 9][@pitch % 5]
  220.0 * 2.0.pow(F64(semitones) / 12.0)
}
