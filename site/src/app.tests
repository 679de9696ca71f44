// What holds for the page as a whole, in every room.
import test_tabs { css, open_tab }
import ./rules/helpers { many_pegged }
import ./tab_helpers { click_all, open_paused, store_probes, tick_of }

with test_tabs

test "the keys do what the handbook says" {
  tab = open_tab("/")
  tab.press("p")
  tab.press("t")
  expect tick_of(tab) == 301 and tab.is_visible("Play")
  tab.press("w")
  expect tab.texts(css(".need")) == ["Dry"]
  tab.press("o")
  expect tab.count(css(".need")) == 0
  tab.press("?")
  expect ["Teeth keep time", "Plan a clutch", "Find a pair"].all(title => tab.is_visible(title))
  expect ["Move step ruby", "Move wings ruby"].all(button => tab.has_text(css(".chapters"), button))
  tab.press("escape")
  expect not tab.is_visible("Teeth keep time")
}

test "the handbook opens and closes by its buttons" {
  tab = open_paused()
  tab.click("How it works")
  expect tab.is_visible("Teeth keep time")
  tab.click("Close")
  expect not tab.is_visible("Teeth keep time")
}

test "every tooltip is on a button that the keyboard can reach" {
  tab = open_paused()
  store_probes(tab, many_pegged(), 0)
  click_all(tab, ["Hatchery", "Hatch a clutch"])
  for room in ["Bench", "Hatchery", "Cabinet"] {
    tab.click(room)
    reachable = tab.count(css("button[data-tip]:not([disabled]):not([tabindex='-1'])"))
    expect reachable > 0 and reachable == tab.count(css("[data-tip]"))
  }
}

test "nothing that's pressed at random breaks the page" {
  set_time_limit(120s)
  tab = open_paused()
  tab.set_frame_rate(4)
  tab.run_random_steps(120)
}
