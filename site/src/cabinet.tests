import test_tabs { BrowserTab, css, role, wait }
import ./tab_helpers { click_all, open_paused, text_of, tick_times }

with test_tabs

// Hatches a beetle that walks a star in 214 ticks, and returns its name. Its rubies are on tooth 1
// of 6 and tooth 2 of 10, so they never meet.
fn hatch_star(tab: BrowserTab) -> Text {
  click_all(tab, [
    "Hatchery",
    "Step: Tock's step wheel",
    "Turn: Tock's turn wheel",
    "Blink: Tock's blink wheel",
    "Wings: Filigree's step wheel",
    "Swivel: Filigree's 150° turns",
    "Hatch a clutch",
  ])

  text_of(tab, ".clutch li h2")
}

test "the founders fill no drawers" {
  tab = open_paused()
  click_all(tab, ["Finish the figure", "Cabinet"])
  expect text_of(tab, ".cabinet h2") == "0 of 15 habits bred"
  expect tab.count(css(".cabinet li")) == 15
}

test "a habit is collected on the tick that it has been shown, and not before" {
  tab = open_paused()
  name = hatch_star(tab)
  expect text_of(tab, ".news") == "New: Star, Wallflower"
  click_all(tab, ["Keep {name}", "Cabinet"])
  tick_times(tab, 59)
  wait(1s)
  expect tab.count(css(".filled")) == 0
  tick_times(tab, 1)
  wait(1s)
  expect tab.texts(css(".filled h3")) == ["Wallflower"]
  expect tab.is_visible("{name} has earned a place in the cabinet: Wallflower.")
  tab.click("Hatchery")
  expect text_of(tab, ".news") == "New: Star"
}

test "a specimen outlasts its beetle, and isn't displaced by a later one" {
  tab = open_paused()
  first = hatch_star(tab)
  click_all(tab, ["Keep {first}", "Watch {first}", "Finish the figure"])
  click_all(tab, ["Retire {first}", role(:button, "Retire"), "Hatchery"])
  expect tab.is_disabled("Retired") and tab.count(css(".news")) == 0

  wait(1s)
  tab.click("Hatch a clutch")
  second = text_of(tab, ".clutch li h2")
  click_all(tab, ["Keep {second}", "Watch {second}", "Finish the figure"])
  tab.reload()
  tab.click("Cabinet")
  expect text_of(tab, ".cabinet h2") == "2 of 15 habits bred"
  expect tab.texts(css(".filled h3")) == ["Star", "Wallflower"]
  expect tab.texts(css(".filled p"))[0] == "{first}: 6 · 18 · 12 · 10"

  // The star has twelve strokes of six paces.
  expect tab.attribute(css(".cabinet li:nth-child(5) .ink"), "pathLength") == "72"
}
