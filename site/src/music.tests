// What the music box plays.
import json
import random
import test_tabs { BrowserTab, becomes_true, css, open_tab, wait }
import ./drawing/tune { Note, notes_at }
import ./rules/beetle { Design }
import ./rules/helpers { filigree }
import ./state/speaker { Speaker }
import ./tab_helpers { click_all, open_paused, saved_nest, text_of, tick_of, tick_times }

with test_tabs

// This one has the browser's own speaker.
test "the music box plays along without complaint, and can be shut" {
  tab = open_tab("/")
  tab.click("Music box")
  wait(1s)
  tab.click("Skip to it")
  expect tab.attribute("Music box", "aria-pressed") == "true" and tab.browser_messages() == []
  tab.click("Music box")
  expect tab.attribute("Music box", "aria-pressed") == "false"
}

// The rest listen through a speaker that only keeps a record.
type SilentSpeaker {}

SilentSpeaker is Speaker {
  fn switch_on(self) {}
  fn pluck(self, _note: Note) {}
}

fn heard() -> List<Note> { Speaker.pluck.calls.map(call => call.args.note) }

test "the music box plays the notes of the beetle on the bench, but only while it's on"
    with Speaker = SilentSpeaker {} {
  tab = open_paused()
  tick_times(tab, 2)
  expect heard() == []
  tab.click("Music box")
  tick_times(tab, 6)
  expect heard().map(note => Int(note.pitch)) == [1, 6, 12]
  tab.click("Music box")
  tick_times(tab, 6)
  expect heard().size == 3
}

fn open_listening() -> BrowserTab {
  tab = open_paused()
  tab.click("Music box")
  tab
}

test "a flourish that was skipped to is heard once, and a tick with no pegs is silent"
    with Speaker = SilentSpeaker {} {
  tab = open_listening()
  tab.click("Skip to it")
  expect tick_of(tab) == 362 and heard().size == 9
  for total in [9, 10] {
    tab.click("One tick")
    wait(3s)
    expect heard().size == total
  }

  expect heard()[9..] == notes_at(filigree.design, 364)
}

test "at Whirring the music box is silent, until a skip pauses the nest"
    with Speaker = SilentSpeaker {} {
  tab = open_paused()
  tab.press("m")
  expect tab.attribute("Music box", "aria-pressed") == "true"
  tab.set_frame_rate(20)
  tab.type("Speed", "Whirring")
  tab.click("Play")
  wait(1s)
  expect heard() == []
  tab.click("Skip to it")
  expect tick_of(tab) == 592 and tab.is_visible("Play") and heard().size == 9
  tab.press("m")
  expect tab.attribute("Music box", "aria-pressed") == "false"
}

test "winding, oiling, moving a ruby and picking another beetle make no sound"
    with Speaker = SilentSpeaker {} {
  tab = open_listening()
  tick_times(tab, 2)
  expect heard().size == 1
  click_all(tab, ["Wind all", "Oil all", "Move step ruby", "Tock"])
  wait(3s)
  expect heard().size == 1
}

test "a running beetle's notes are heard once each, in order" with Speaker = SilentSpeaker {} {
  set_time_limit(120s)
  (speed, last, total) = each(("Slow", 324, 11), ("Steady", 396, 53))
  tab = open_listening()
  tab.set_frame_rate(20)
  tab.type("Speed", speed)
  tab.click("Play")
  expect becomes_true(13s, () => tick_of(tab) == last)
  tab.click("Pause")
  wait(3s)
  expect tick_of(tab) == last and heard().size == total
  ticks = List.filled_by(last - 300, at => 301 + at)
  expect heard() == ticks.flat_map(tick => notes_at(filigree.design, tick))
}

type Deed = tick | skip | run | rest | tend | pick | take_in | hatch | fail_to_save | save_elsewhere

// Returns the ticks that the deed takes the beetle on the bench to, in this window.
fn carry_out(tab: BrowserTab, deed: Deed, choice: Int) -> List<Int> {
  before = tick_of(tab)
  match deed {
    :tick => tab.click("One tick")
    :skip => {
      skip = ["Skip to it", "Finish the figure"][choice % 2]
      if not tab.is_visible(skip) or tab.is_disabled(skip) { return [] }
      tab.click(skip)
      return [tick_of(tab)]
    }
    :run => {
      tab.click("Play")
      wait(1200ms)
      tab.click("Pause")
    }
    :rest => wait(1500ms)
    :tend => {
      button = ["Wind all", "Oil all", "Move step ruby"][choice % 3]
      if tab.is_enabled(button) { tab.click(button) }
    }
    :pick => {
      tab.click(css(".tray li:nth-child({1 + choice % 5}) button"))
      return []
    }
    :take_in => {
      if tab.is_visible("Take in a stray") { tab.click("Take in a stray") }
      return []
    }
    :hatch => click_all(tab, ["Wind all", "Oil all", "Hatchery", "Hatch a clutch", "Bench"])
    :fail_to_save => {
      tab.set_storage_full(true)
      tab.click("One tick")
      wait(1500ms)
      tab.set_storage_full(false)
      wait(1500ms)
    }

    // The last save of a window that has handed over can come late, and its ticks were heard there.
    :save_elsewhere => {
      var nest = saved_nest(tab)
      nest.run(choice)
      tab.store(:local, "nest", json.encode(nest))
      return []
    }
  }

  List.filled_by(tick_of(tab) - before, at => before + 1 + at)
}

fn design_on_bench(tab: BrowserTab) -> Design {
  name = text_of(tab, ".notes h2")
  saved_nest(tab).beetles.first_where(it => it.name == name)?.design else panic("it isn't saved")
}

test "whatever is done, just the ticks that the beetle on the bench reaches are heard, once each"
    with Speaker = SilentSpeaker {} {
  set_time_limit(240s)
  var rng = random.new(each(0..4))
  tab = open_listening()
  tab.set_frame_rate(10)
  tab.click("Oil all")
  for _ in 0..40 {
    (deed, earlier) = (Deed.all[rng.below(Deed.all.size)], heard().size)
    reached = carry_out(tab, deed, rng.below(30))
    design = design_on_bench(tab)
    expect (deed, heard()[earlier..])
      == (deed, reached.flat_map(tick => notes_at(design, tick))[..])
  }
}
