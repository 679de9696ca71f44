// What the music box plays, as heard by a speaker that only keeps a record.
import test_tabs { BrowserTab, becomes_true, wait }
import ./drawing/tune { Note, notes_at }
import ./rules/founders { founders }
import ./state/speaker { Speaker }
import ./tab_helpers { click_all, open_paused, tick_of, tick_times }

with test_tabs, Speaker = SilentSpeaker {}

type SilentSpeaker {}

SilentSpeaker is Speaker {
  fn switch_on(self) {}
  fn pluck(self, _note: Note) {}
}

fn heard() -> List<Note> { Speaker.pluck.calls.map(call => call.args.note) }

test "the music box plays the notes of the beetle on the bench, but only while it's on" {
  tab = open_paused()
  tick_times(tab, 2)
  expect heard() == []
  tab.click("Music box")
  tick_times(tab, 6)
  expect heard().map(note => Int(note.pitch)) == [1, 6, 12]
  tab.click("Music box")
  tick_times(tab, 6)
  expect heard().size == 3
}

fn open_listening() -> BrowserTab {
  tab = open_paused()
  tab.click("Music box")
  tab
}

test "a flourish that was skipped to is heard once, and a tick with no pegs is silent" {
  tab = open_listening()
  tab.click("Skip to it")
  expect tick_of(tab) == 362 and heard().size == 9
  for total in [9, 10] {
    tab.click("One tick")
    wait(3s)
    expect heard().size == total
  }

  expect heard()[9..] == notes_at(founders()[0].design, 364)
}

test "winding, oiling, moving a ruby and picking another beetle make no sound" {
  tab = open_listening()
  tick_times(tab, 2)
  expect heard().size == 1
  click_all(tab, ["Wind all", "Oil all", "Move step ruby", "Tock"])
  wait(3s)
  expect heard().size == 1
}

test "a running beetle's notes are heard once each, in order" {
  set_time_limit(120s)
  (speed, last, total) = each(("Slow", 324, 11), ("Steady", 396, 53))
  tab = open_listening()
  tab.set_frame_rate(20)
  tab.type("Speed", speed)
  tab.click("Play")
  expect becomes_true(13s, () => tick_of(tab) == last)
  tab.click("Pause")
  wait(3s)
  expect tick_of(tab) == last and heard().size == total
  ticks = List.filled_by(last - 300, at => 301 + at)
  expect heard() == ticks.flat_map(tick => notes_at(founders()[0].design, tick))
}
