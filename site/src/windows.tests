// One window tends the nest, and the others only watch.
import json
import random
import test_tabs { BrowserTab, becomes_true, css, open_tab, role, wait }
import ./rules/helpers { filigree }
import ./rules/nest { Nest }
import ./tab_helpers {
  click_all, open_paused, saved_nest, saved_ticks, text_of, tick_of, tick_times,
}

with test_tabs

const taken_over = "Another window has taken over the nest"
const lost = "A change was lost. The device had no room for it when another window took over."

fn beetles_in(tab: BrowserTab) -> Int { tab.count(css(".compartment")) }

test "two windows run the colony no faster than one, and the first follows the second" {
  set_time_limit(120s)
  (first, second) = (open_tab("/"), open_tab("/"))
  for tab in [first, second] { tab.set_frame_rate(16) }
  wait(10s)
  expect 379 <= tick_of(second) <= 380
  expect 0 <= tick_of(second) - tick_of(first) <= 9
  expect first.is_visible(taken_over) and not second.is_visible(taken_over)
}

test "two tabs share one nest, and neither loses the other's ticks" {
  first = open_paused()
  tick_times(first, 3)
  second = open_paused()
  tick_times(second, 2)
  wait(2s)
  expect tick_of(first) == 305 and tick_of(second) == 305
}

test "two tabs that change the nest by turns keep each other's work" {
  first = open_paused()
  tick_times(first, 3)
  second = open_paused()
  tick_times(second, 2)
  click_all(first, ["Tend it here", "Rover", "Retire Rover", role(:button, "Retire"), "Skip to it"])
  click_all(second, ["Tend it here", "Tock", "Retire Tock", role(:button, "Retire")])
  wait(2s)
  expect saved_nest(first).beetles.map(beetle => beetle.name) == ["Filigree", "Bramble", "Dozy"]
  expect saved_ticks(first) == [362, 95, 200]
}

test "a tab that has just been hidden doesn't push a skip past its flourish" {
  first = open_paused()
  tick_times(first, 4)
  first.hide()
  second = open_paused()
  second.click("Skip to it")
  wait(2s)
  expect tick_of(second) == 362
}

test "a window that watches ignores the keys, and can still put a beetle on the bench" {
  (first, second) = (open_tab("/"), open_paused())
  second.click("Wind Filigree")
  before = saved_nest(second)
  for key in ["t", "w", "o"] { first.press(key) }
  wait(2s)
  expect saved_nest(second) == before and tick_of(first) == 300
  first.click("Tock")
  expect text_of(first, ".notes h2") == "Tock" and tick_of(first) == 30
}

test "a skip stays on its flourish in both windows" {
  set_time_limit(120s)
  (first, second) = (open_tab("/"), open_tab("/"))
  wait(1500ms)
  click_all(first, ["Tend it here", "Skip to it"])
  wait(3s)
  expect tick_of(first) == 362 and tick_of(second) == 362
  expect second.is_visible("Tend it here") and not first.is_visible("Tend it here")
}

test "a stray that's waiting for room isn't lost to a key in the other window" {
  (other, tab) = (open_tab("/"), open_paused())
  tab.set_storage_full(true)
  tab.click("Take in a stray")
  tab.set_storage_full(false)
  other.press("w")
  wait(2s)
  expect beetles_in(tab) == 6 and beetles_in(other) == 6
  for window in [tab, other] { window.reload() }
  expect beetles_in(tab) == 6 and beetles_in(other) == 6
}

test "a stray that's waiting for room is saved as another window takes over, if there's room" {
  (other, tab) = (open_tab("/"), open_paused())
  tab.set_storage_full(true)
  tab.click("Take in a stray")
  tab.set_storage_full(false)
  other.click("Tend it here")
  expect beetles_in(tab) == 6 and beetles_in(other) == 6 and not tab.is_visible(lost)
}

test "a window that has to drop a stray says so, and goes on to follow and tend the saved nest" {
  (other, tab) = (open_paused(), open_paused())
  tab.set_storage_full(true)
  tab.click("Take in a stray")
  other.click("Tend it here")
  expect beetles_in(tab) == 5 and beetles_in(other) == 5
  expect tab.is_visible(lost) and not other.is_visible(lost)

  tab.set_storage_full(false)
  other.click("Skip to it")
  wait(2s)
  expect beetles_in(tab) == 5 and tick_of(tab) == 362
  click_all(tab, ["Tend it here", "Skip to it"])
  expect beetles_in(other) == 5 and tick_of(other) == 592
}

test "a question that was left open can't retire a beetle once another window has taken over" {
  first = open_paused()
  first.click("Retire Filigree")
  expect becomes_true(1s, () => first.is_visible("Retire Filigree?"))
  second = open_paused()
  expect not first.is_visible("Retire Filigree?")
  expect beetles_in(first) == 5 and beetles_in(second) == 5
}

test "a question that's still waiting for its pairs isn't asked once another window has taken over" {
  set_time_limit(120s)
  first = open_paused()
  first.click("Retire Filigree")
  second = open_paused()
  wait(1s)
  expect not first.is_visible("Retire Filigree?") and beetles_in(second) == 5
}

test "a window that takes over keeps its own speed and pause" {
  set_time_limit(120s)
  brisk = open_tab("/")
  brisk.type("Speed", "Brisk")
  paused = open_paused()
  for key in ["p", "t"] { brisk.press(key) }
  brisk.click("Tend it here")
  wait(2s)
  reached = tick_of(brisk)
  expect 362 <= reached <= 364

  paused.press("p")
  paused.click("Tend it here")
  wait(2s)
  expect tick_of(paused) == reached and tick_of(brisk) == reached
}

test "a window that slept through another's saves doesn't save over them" {
  tab = open_paused()
  tab.set_storage_full(true)
  click_all(tab, ["Take in a stray", "One tick"])
  tab.set_storage_full(false)
  var newer = Nest()
  newer.run(50)
  tab.store(:local, "nest", json.encode(newer), is_heard: false)
  wait(2s)
  expect saved_nest(tab) == newer and beetles_in(tab) == 5 and tab.is_visible(lost)
}

test "a window that was asleep goes on from the saved nest when it's shown again" {
  tab = open_paused()
  tab.hide()
  var newer = Nest()
  newer.run(50)
  tab.store(:local, "nest", json.encode(newer), is_heard: false)
  tab.show()
  expect tick_of(tab) == 350
  tick_times(tab, 2)
  wait(2s)
  expect saved_nest(tab).find(filigree.id)?.motor.ticks == 352
}

test "a window that's hidden and shown again keeps a stray that's waiting for room" {
  tab = open_paused()
  tab.set_storage_full(true)
  tab.click("Take in a stray")
  tab.hide()
  tab.show()
  tab.set_storage_full(false)
  wait(2s)
  expect saved_nest(tab).beetles.size == 6 and not tab.is_visible(lost)
}

fn expect_out_of_use(tab: BrowserTab, controls: [Str]) {
  for control in controls {
    expect tab.is_disabled(control) or tab.attribute(control, "aria-disabled") == "true"
  }
}

test "a window that watches can visit every room, where nothing that changes the nest is in use" {
  set_time_limit(120s)
  (tab, tender) = (open_paused(), open_paused())
  click_all(tender, ["Hatchery", "Hatch a clutch"])
  before = saved_nest(tender)

  expect_out_of_use(tab, ["Wind all", "Oil all", "Play", "One tick", "Take in a stray"])
  expect_out_of_use(tab, ["Wind Filigree", "Oil Filigree", "Retire Filigree"])
  expect_out_of_use(tab, ["Finish the figure", "Skip to it"])
  tab.click("Breed from Filigree")
  expect_out_of_use(tab, ["Hatch a clutch", css(".clutch li:first-child > button")])
  tab.click(css(".compartment[aria-label=Dozy]"))
  expect_out_of_use(tab, ["Wind and oil both"])
  click_all(tab, ["Cabinet", "Bench"])
  wait(2s)
  expect saved_nest(tender) == before and tick_of(tab) == 300 and tab.is_disabled("Speed")
}

// What a window should be doing, going by what the tinkerer has done in it.
data Seat { tab: BrowserTab, ticks_a_second: Int = 8, is_paused: Bool = false }

type Move = open | reload | show | tend | key | speed | stray | fill | rest

// Filigree's tick, and who's in the tray.
fn seen_in(tab: BrowserTab) -> (Int, List<Text>) {
  (tick_of(tab), tab.texts(css(".compartment .name")))
}

fn open_seat() -> Seat {
  tab = open_tab("/")
  tab.set_frame_rate(4)
  Seat { tab }
}

test "whatever is done in three windows, one clock runs and nothing is lost unannounced" {
  set_time_limit(5m)
  var rng = random.new(each(0..4)), seats: List<Seat> = [open_seat(), open_seat()]
  var tender = 1, is_full = false
  for _ in 0..40 {
    (move, last_tender) = (Move.all[rng.below(Move.all.size)], seats[tender].tab)
    at = rng.below(seats.size)
    tab = seats[at].tab
    (tick, names) = seen_in(last_tender)
    var expected_tick = tick, expected_beetles = names.size, slack = 0
    match move {
      :open => if seats.size < 3 {
        seats.push(open_seat())
        tender = seats.size - 1
      }
      :reload => if not is_full or at != tender {
        tab.reload()
        tab.set_frame_rate(4)
        seats[at] = Seat { tab }
        tender = at
      }
      :show => {
        tab.hide()
        tab.show()
        tender = at
      }
      :tend => if at != tender {
        tab.click("Tend it here")
        tender = at
      }
      :key => {
        key = ["p", "t", "w", "o"][rng.below(4)]
        tab.press(key)
        if at == tender and key == "p" { seats[at].is_paused = not seats[at].is_paused }
        if at == tender and key == "t" {
          seats[at].is_paused = true
          expected_tick += 1
        }
      }
      :speed => if at == tender {
        (title, rate) = [("Slow", 2), ("Steady", 8), ("Brisk", 32)][rng.below(3)]
        tab.type("Speed", title)
        seats[at].ticks_a_second = rate
      }
      :stray => if names.size < 10 {
        click_all(last_tender, ["Take in a stray", "Filigree"])
        expected_beetles += 1
      }
      :fill => {
        is_full = not is_full
        tab.set_storage_full(is_full)
      }
      :rest => {
        wait(2500ms)
        if not seats[tender].is_paused {
          expected_tick += seats[tender].ticks_a_second * 5 / 2

          // A clock that has just started spends a frame on that, and another may be under way.
          slack = seats[tender].ticks_a_second / 2
        }
      }
    }

    now = seen_in(seats[tender].tab)
    if last_tender.is_visible(lost) {
      expect is_full and last_tender != seats[tender].tab and seen_in(last_tender) == now
      last_tender.click(css("[data-kind=warning] button"))
    } else {
      expect (now.0 - expected_tick).abs() <= slack and now.1.size == expected_beetles
    }

    for other, seat in seats {
      if move == :rest and not is_full {
        (followed, followed_names) = seen_in(seat.tab)
        behind = if seats[tender].is_paused { 0 } else { seats[tender].ticks_a_second * 3 / 2 }
        expect 0 <= now.0 - followed <= behind and followed_names == now.1
      }

      expect seat.tab.is_visible(taken_over) == (other != tender)
    }
  }
}
