// Whatever was on the screen when the tinkerer left is there when they come back.
import test_tabs { wait }
import ./tab_helpers { open_paused, tick_of, tick_times }

with test_tabs

test "the last second's ticks outlast a reload" {
  tab = open_paused()
  tick_times(tab, 4)
  tab.reload()
  expect tick_of(tab) == 304
}

test "a tab that has just been hidden doesn't push a skip past its flourish" {
  first = open_paused()
  tick_times(first, 4)
  first.hide()
  second = open_paused()
  second.click("Skip to it")
  wait(2s)
  expect tick_of(second) == 362
}
