// One window tends the nest, and the others only watch.
import json
import test_tabs { BrowserTab, css, open_tab, wait }
import ./rules/nest { Nest }
import ./tab_helpers { click_all, open_paused, saved_nest, text_of, tick_of, tick_times }

with test_tabs

const taken_over = "Another window has taken over the nest"
const lost = "A change was lost. The device had no room for it when another window took over."

fn beetles_in(tab: BrowserTab) -> Int { tab.count(css(".compartment")) }

test "two windows run the colony no faster than one, and the first follows the second" {
  set_time_limit(120s)
  (first, second) = (open_tab("/"), open_tab("/"))
  for tab in [first, second] { tab.set_frame_rate(16) }
  wait(10s)
  expect 379 <= tick_of(second) <= 380
  expect 0 <= tick_of(second) - tick_of(first) <= 9
  expect first.is_visible(taken_over) and not second.is_visible(taken_over)
}

test "a window that watches ignores the keys, and can still put a beetle on the bench" {
  (first, second) = (open_tab("/"), open_paused())
  second.click("Wind Filigree")
  before = saved_nest(second)
  for key in ["t", "w", "o"] { first.press(key) }
  wait(2s)
  expect saved_nest(second) == before and tick_of(first) == 300
  first.click("Tock")
  expect text_of(first, ".notes h2") == "Tock" and tick_of(first) == 30
}

test "a skip stays on its flourish in both windows" {
  set_time_limit(120s)
  (first, second) = (open_tab("/"), open_tab("/"))
  wait(1500ms)
  click_all(first, ["Tend it here", "Skip to it"])
  wait(3s)
  expect tick_of(first) == 362 and tick_of(second) == 362
  expect second.is_visible("Tend it here") and not first.is_visible("Tend it here")
}

test "a stray that's waiting for room isn't lost to a key in the other window" {
  (other, tab) = (open_tab("/"), open_paused())
  tab.set_storage_full(true)
  tab.click("Take in a stray")
  tab.set_storage_full(false)
  other.press("w")
  wait(2s)
  expect beetles_in(tab) == 6 and beetles_in(other) == 6
  for window in [tab, other] { window.reload() }
  expect beetles_in(tab) == 6 and beetles_in(other) == 6
}

test "a stray that's waiting for room is saved as another window takes over, if there's room" {
  (other, tab) = (open_tab("/"), open_paused())
  tab.set_storage_full(true)
  tab.click("Take in a stray")
  tab.set_storage_full(false)
  other.click("Tend it here")
  expect beetles_in(tab) == 6 and beetles_in(other) == 6 and not tab.is_visible(lost)
}

test "a window that has to drop a stray says so, and goes on to follow and tend the saved nest" {
  (other, tab) = (open_paused(), open_paused())
  tab.set_storage_full(true)
  tab.click("Take in a stray")
  other.click("Tend it here")
  expect beetles_in(tab) == 5 and beetles_in(other) == 5
  expect tab.is_visible(lost) and not other.is_visible(lost)

  tab.set_storage_full(false)
  other.click("Skip to it")
  wait(2s)
  expect beetles_in(tab) == 5 and tick_of(tab) == 362
  click_all(tab, ["Tend it here", "Skip to it"])
  expect beetles_in(other) == 5 and tick_of(other) == 592
}

test "a question that was left open can't retire a beetle once another window has taken over" {
  first = open_paused()
  first.click("Retire Filigree")
  expect first.is_visible("Retire Filigree?")
  second = open_paused()
  expect not first.is_visible("Retire Filigree?")
  expect beetles_in(first) == 5 and beetles_in(second) == 5
}

test "a window that takes over keeps its own speed and pause" {
  set_time_limit(120s)
  brisk = open_tab("/")
  brisk.type("Speed", "Brisk")
  paused = open_paused()
  for key in ["p", "t"] { brisk.press(key) }
  brisk.click("Tend it here")
  wait(2s)
  reached = tick_of(brisk)
  expect 362 <= reached <= 364

  paused.press("p")
  paused.click("Tend it here")
  wait(2s)
  expect tick_of(paused) == reached and tick_of(brisk) == reached
}

test "a window that slept through another's saves doesn't save over them" {
  tab = open_paused()
  tab.set_storage_full(true)
  click_all(tab, ["Take in a stray", "One tick"])
  tab.set_storage_full(false)
  var newer = Nest()
  newer.run(50)
  tab.store(:local, "nest", json.encode(newer), is_heard: false)
  wait(2s)
  expect saved_nest(tab) == newer and beetles_in(tab) == 5 and tab.is_visible(lost)
}

test "a window that was asleep goes on from the saved nest when it's shown again" {
  tab = open_paused()
  tab.hide()
  var newer = Nest()
  newer.run(50)
  tab.store(:local, "nest", json.encode(newer), is_heard: false)
  tab.show()
  expect tick_of(tab) == 350
  tick_times(tab, 2)
  wait(2s)
  expect saved_nest(tab).beetles[0].motor.ticks == 352
}

test "a window that's hidden and shown again keeps a stray that's waiting for room" {
  tab = open_paused()
  tab.set_storage_full(true)
  tab.click("Take in a stray")
  tab.hide()
  tab.show()
  tab.set_storage_full(false)
  wait(2s)
  expect saved_nest(tab).beetles.size == 6 and not tab.is_visible(lost)
}
