// The hatchery says what a clutch could be before it's paid for.
import test_tabs { BrowserTab, css, wait }
import ./hatchery_helpers {
  aim_at, aim_in, dead_ends, open_hatchery, pair_up, picked, ways_on, young_names,
}
import ./tab_helpers { click_all, stated_flourish, text_of }

with test_tabs

fn counts(tab: BrowserTab) -> List<Text> { tab.texts(css(".forecast li")) }

test "Filigree and Tock's open mixtures are counted by habit, whichever is the mother" {
  tab = open_hatchery()
  before = counts(tab)
  expect text_of(tab, ".open") == "4,832 mixtures are open"
  for count in [
    "Star 185", "Square 232", "Hexagon 34", "Show-off 148", "Comet 378", "Wallflower 1,706",
  ] {
    expect before.has(count)
  }

  expect not before.any(count => count.starts_with("Ring"))
  pair_up(tab, "Tock", "Filigree")
  expect text_of(tab, ".open") == "4,832 mixtures are open" and counts(tab) == before
}

test "the young walk and flourish as the forecast said, and it needs no spring to say so" {
  tab = open_hatchery()
  pair_up(tab, "Tock", "Dozy")
  click_all(tab, ["Step: Tock's wings wheel", "Turn: Tock's step wheel"])
  expect text_of(tab, ".promise p")
    == "Pick Step, Turn and Swivel to see the path. | Pick Step and Wings to see the flourish."
  click_all(tab, ["Wings: Dozy's wings wheel", "Swivel: Dozy's 30° turns"])
  expect text_of(tab, ".open") == "8 mixtures are open" and counts(tab) == ["Triangle 8", "Comet 8"]
  expect text_of(tab, ".walk") == "These parts walk a Triangle."
  expect text_of(tab, ".beat") == "The first flourish is on tick 397, and then every 408 ticks."
  path = tab.attribute(css(".forecast .ink"), "d")
  expect tab.attribute(css(".forecast .ink"), "pathLength") == "3"

  click_all(tab, ["Wind and oil both", "Hatch a clutch"])
  name = copy young_names(tab)[0]
  click_all(tab, ["Keep {name}", "Watch {name}"])
  expect stated_flourish(tab) == 397 and tab.attribute(css(".tracing .ink"), "d") == path
}

test "the forecast says when there'll be no flourish, and marks only the drawers that are empty" {
  tab = open_hatchery()
  click_all(tab, ["Step: Tock's step wheel", "Wings: Filigree's step wheel"])
  expect text_of(tab, ".beat") == "These wheels never make a flourish."
    and tab.count(css(".forecast .ink")) == 0
  click_all(tab, ["Turn: Tock's turn wheel", "Swivel: Filigree's 150° turns", "Hatch a clutch"])
  expect tab.count(css(".forecast [aria-label='Empty drawer']")) == 2

  // It shows that it's a Wallflower on tick 60, long before its star is drawn.
  click_all(tab, ["Keep {young_names(tab)[0]}", "Play"])
  tab.set_frame_rate(4)
  wait(10s)
  expect counts(tab) == ["Star 10", "Wallflower 10"]
  expect tab.texts(css(".forecast li:has([aria-label='Empty drawer'])")) == ["Star 10"]
}

test "the aim stays when the parents change, and with nothing open the clutch waits" {
  tab = open_hatchery()
  aim_at(tab, "Hexagon", "Comet")
  expect counts(tab) == ["Hexagon 8", "Comet 8"]
  tab.click("Hatch a clutch")
  names = young_names(tab)
  expect tab.texts(css(".habits b")).all(figure => figure == "Hexagon") and names.size > 0

  for father in ["Rover", "Dozy"] {
    pair_up(tab, "Filigree", father)
    expect aim_in(tab) == ["hexagon", "comet"] and counts(tab) == []
    expect text_of(tab, ".open") == "No mixture is open" and tab.is_disabled("Hatch a clutch")
    expect text_of(tab, ".verdict").starts_with("Nothing that fits has your aim.")
    expect young_names(tab) == names
  }
}

test "the dice for Swivel and for Shell each put back just their own pick" {
  tab = open_hatchery()
  click_all(tab, [
    "Step: Tock's step wheel",
    "Turn: Tock's turn wheel",
    "Blink: Tock's blink wheel",
    "Wings: Filigree's step wheel",
    "Swivel: Filigree's 150° turns",
    "Shell: Tock's Ladybird",
  ])

  expect text_of(tab, ".open") == "1 mixture is open"
  tab.click("Hatch a clutch")
  expect tab.texts(css(".habits")) == ["Star Never flourishes"]
  tab.click("Swivel: by chance")
  expect picked(tab) == 5 and text_of(tab, ".open") == "2 mixtures are open"
  tab.click("Shell: by chance")
  expect picked(tab) == 4 and text_of(tab, ".open") == "4 mixtures are open"
}

test "a walk that doubles back along a plain square is a Pinwheel" {
  tab = open_hatchery()
  pair_up(tab, "Tock", "Rover")
  click_all(tab, [
    "Step: Rover's turn wheel",
    "Turn: Tock's step wheel",
    "Swivel: Tock's 90° turns",
  ])
  expect text_of(tab, ".open") == "54 mixtures are open"
  expect text_of(tab, ".walk") == "These parts walk a Pinwheel."
  tab.click("Hatch a clutch")
  expect tab.texts(css(".habits b")) == ["Pinwheel", "Pinwheel", "Pinwheel"]
}

test "Reset clears the aim, with or without picks" {
  tab = open_hatchery()
  aim_at(tab, "Star", "Wallflower")
  if each(false, true) { tab.click("Step: Tock's step wheel") }
  tab.click("Reset")
  expect aim_in(tab) == ["", ""] and picked(tab) == 0 and tab.is_disabled("Reset")
  expect text_of(tab, ".open") == "4,832 mixtures are open"
}

test "before any hatching, the page says that nothing fits, and which parts are no help" {
  tab = open_hatchery()
  pair_up(tab, "Tock", "Dozy")
  click_all(tab, [
    "Step: Tock's step wheel",
    "Turn: Tock's turn wheel",
    "Blink: Dozy's blink wheel",
    "Wings: Tock's wings wheel",
  ])
  expect text_of(tab, ".verdict").starts_with("Nothing fits.") and tab.is_disabled("Hatch a clutch")
  for (row, unpicked) in [("Step", 7), ("Turn", 7), ("Swivel", 2), ("Shell", 2)] {
    expect ways_on(tab, row) == [] and dead_ends(tab, row).size == unpicked
  }

  expect dead_ends(tab, "Blink") == ["Tock's blink wheel"] and dead_ends(tab, "Wings") == []
  tab.click("Blink: Dozy's step wheel")
  expect text_of(tab, ".open") == "4 mixtures are open"
}

test "each mark is true of what pressing the part does, and a dead end can still be pressed" {
  set_time_limit(120s)
  tab = open_hatchery()
  aim_at(tab, "Square", "Comet")
  picks = ["Step: Filigree's blink wheel", "Wings: Tock's wings wheel"]
  for row in ["Step", "Turn", "Blink", "Wings", "Swivel", "Shell"] {
    click_all(tab, picks)
    (dead, alive) = (dead_ends(tab, row), ways_on(tab, row))
    for part in dead + alive {
      tab.click("{row}: {part}")
      expect tab.attribute("{row}: {part}", "aria-pressed") == "true"
      expect (text_of(tab, ".open") == "No mixture is open") == dead.has(part)
      click_all(tab, ["{row}: by chance", "Step: by chance", "Wings: by chance"])
      click_all(tab, picks)
    }

    click_all(tab, picks)
  }
}
