// The clock turns seconds into ticks.
import test_tabs { open_blank_tab, open_tab, wait }
import ./tab_helpers { open_paused, tick_of, tick_times }

with test_tabs

test "the clock runs at the chosen speed, on a fast screen or a slow one" {
  tab = open_tab("/")
  tab.set_frame_rate(each(5, 60))
  wait(2s)
  expect 314 <= tick_of(tab) <= 316
  tab.type("Speed", "Brisk")
  start = tick_of(tab)
  wait(1s)
  expect 31 <= tick_of(tab) - start <= 33
}

test "the clock doesn't drift at any speed, though a frame is no whole number of ticks" {
  (speed, rate) = each(("Slow", 2), ("Steady", 8), ("Brisk", 32), ("Whirring", 160))
  tab = open_paused()
  tab.set_frame_rate(7)
  tab.type("Speed", speed)
  tab.click("Play")
  wait(1s)
  start = tick_of(tab)
  wait(30s)
  expect (tick_of(tab) - start - 30 * rate).abs() <= 1
}

test "a paused colony moves only a tick at a time" {
  tab = open_tab("/")
  tab.click("Pause")
  wait(2s)
  expect tick_of(tab) == 300
  tick_times(tab, 2)
  expect tick_of(tab) == 302
  tab.click("Play")
  tab.click("One tick")
  wait(2s)
  expect tick_of(tab) == 303 and tab.is_visible("Play")
}

test "the page opens paused for someone who wants less motion" {
  tab = open_blank_tab()
  tab.set_reduced_motion(true)
  tab.visit("/")
  wait(1s)
  expect tick_of(tab) == 300 and tab.is_visible("Play")
}
