// What the music box plays, as heard by a speaker that only keeps a record.
import test_tabs
import ./drawing/tune { Note }
import ./state/speaker { Speaker }
import ./tab_helpers { open_paused, tick_times }

with test_tabs, Speaker = SilentSpeaker {}

type SilentSpeaker {}

SilentSpeaker is Speaker {
  fn switch_on(self) {}
  fn pluck(self, _note: Note) {}
}

fn heard() -> List<Note> { Speaker.pluck.calls.map(call => call.args.note) }

test "the music box plays the notes of the beetle on the bench, but only while it's on" {
  tab = open_paused()
  tick_times(tab, 2)
  expect heard() == []
  tab.click("Music box")
  tick_times(tab, 6)
  expect heard().map(note => Int(note.pitch)) == [1, 6, 12]
  tab.click("Music box")
  tick_times(tab, 6)
  expect heard().size == 3
}
