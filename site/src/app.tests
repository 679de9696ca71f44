import json
import test_tabs { css, open_blank_tab, open_tab, wait }
import ./rules/helpers { many_pegged }
import ./rules/nest { Nest }
import ./tab_helpers { click_all, open_paused, store_probes, text_of, tick_of, tick_times }

with test_tabs

test "each wheel shows its count of teeth through the glass" {
  expect open_paused().texts(css(".wheel text")) == ["10", "14", "19", "23"]
}

test "the clock runs at the chosen speed, on a fast screen or a slow one" {
  tab = open_tab("/")
  tab.set_frame_rate(each(5, 60))
  wait(2s)
  expect 314 <= tick_of(tab) <= 316
  tab.type("Speed", "Brisk")
  start = tick_of(tab)
  wait(1s)
  expect 31 <= tick_of(tab) - start <= 33
}

test "the clock doesn't drift at any speed, though a frame is no whole number of ticks" {
  (speed, rate) = each(("Slow", 2), ("Steady", 8), ("Brisk", 32), ("Whirring", 160))
  tab = open_paused()
  tab.set_frame_rate(7)
  tab.type("Speed", speed)
  tab.click("Play")
  wait(1s)
  start = tick_of(tab)
  wait(30s)
  expect (tick_of(tab) - start - 30 * rate).abs() <= 1
}

test "a paused colony moves only a tick at a time" {
  tab = open_tab("/")
  tab.click("Pause")
  wait(2s)
  expect tick_of(tab) == 300
  tick_times(tab, 2)
  expect tick_of(tab) == 302
  tab.click("Play")
  tab.click("One tick")
  wait(2s)
  expect tick_of(tab) == 303 and tab.is_visible("Play")
}

test "the page opens paused for someone who wants less motion" {
  tab = open_blank_tab()
  tab.set_reduced_motion(true)
  tab.visit("/")
  wait(1s)
  expect tick_of(tab) == 300 and tab.is_visible("Play")
}

test "levers trip on the ticks that their pegs say" {
  tab = open_paused()

  // 302 is 2 past a multiple of 10, and 308 is 8 past one, 22 times 14, and 4 past 16 times 19.
  tick_times(tab, 2)
  expect tab.texts(css(".tripped text")) == ["10"]
  tick_times(tab, 1)
  expect tab.count(css(".tripped")) == 0
  tick_times(tab, 5)
  expect tab.texts(css(".tripped text")) == ["10", "14", "19"]
}

test "winding and oiling fill the gauges, and don't move the beetle" {
  tab = open_paused()
  tick_times(tab, 3)
  expect text_of(tab, ".condition") == "Good for 5,697 more ticks."
  expect tab.attribute(css(".gauge.spring"), "aria-valuenow") == "5697"
  tab.click("Wind Filigree")
  expect text_of(tab, ".condition") == "Good for 6,000 more ticks."
  expect tab.attribute(css(".gauge.oil"), "aria-valuenow") == "10997"
  tab.click("Oil all")
  expect tab.attribute(css(".gauge.oil"), "aria-valuenow") == "12000"
  expect tick_of(tab) == 303
}

test "the nest is still there after a reload" {
  tab = open_paused()
  tick_times(tab, 4)
  wait(1s)
  tab.reload()
  expect tick_of(tab) == 304
}

test "a saved beetle whose gears don't mesh is never shown" {
  tab = open_paused()
  tab.store(:local, "nest", json.encode(Nest()).replace(`"teeth":14`, `"teeth":15`))
  tab.reload()
  expect tab.is_visible("The saved nest couldn't be read, so this is a new one.")
  expect tab.texts(css(".wheel text")) == ["10", "14", "19", "23"]
}

test "two tabs share one nest, and neither loses the other's ticks" {
  first = open_paused()
  tick_times(first, 3)
  second = open_paused()
  tick_times(second, 2)
  wait(2s)
  expect tick_of(first) == 305 and tick_of(second) == 305
}

test "the colony keeps going when nothing can be saved" {
  tab = open_paused()
  tab.set_storage_full(true)
  tick_times(tab, 3)
  wait(2s)
  tick_times(tab, 2)
  wait(2s)
  expect tick_of(tab) == 305
}

test "the music box plays along without complaint, and can be shut" {
  tab = open_tab("/")
  tab.click("Music box")
  wait(1s)
  tab.click("Skip to it")
  expect tab.attribute("Music box", "aria-pressed") == "true" and tab.browser_messages() == []
  tab.click("Music box")
  expect tab.attribute("Music box", "aria-pressed") == "false"
}

test "the keys do what the handbook says" {
  tab = open_tab("/")
  tab.press("p")
  tab.press("t")
  expect tick_of(tab) == 301 and tab.is_visible("Play")
  tab.press("w")
  expect tab.texts(css(".need")) == ["Dry"]
  tab.press("o")
  expect tab.count(css(".need")) == 0
  tab.press("?")
  expect ["Teeth keep time", "Plan a clutch", "Find a pair"].all(title => tab.is_visible(title))
  expect ["Move step ruby", "Move wings ruby"].all(button => tab.has_text(css(".chapters"), button))
  tab.press("escape")
  expect not tab.is_visible("Teeth keep time")
}

test "every tooltip is on a button that the keyboard can reach" {
  tab = open_paused()
  store_probes(tab, many_pegged(), 0)
  click_all(tab, ["Hatchery", "Hatch a clutch"])
  for room in ["Bench", "Hatchery", "Cabinet"] {
    tab.click(room)
    reachable = tab.count(css("button[data-tip]:not([disabled]):not([tabindex='-1'])"))
    expect reachable > 0 and reachable == tab.count(css("[data-tip]"))
  }
}

test "every room fits a phone" {
  tab = open_paused()
  tab.resize(360, 740)
  click_all(tab, ["Hatchery", "Hatch a clutch"])
  for room in ["Bench", "Hatchery", "Cabinet"] {
    tab.click(room)
    expect not tab.overflows_horizontally(css("html"))
  }
}

test "nothing that's pressed at random breaks the page" {
  set_time_limit(120s)
  tab = open_paused()
  tab.set_frame_rate(4)
  tab.run_random_steps(120)
}
