// Given an aim, the hatchery lists the pairs that can breed it.
import test_tabs { BrowserTab, css, role, wait }
import ./hatchery_helpers {
  aim_at, aim_in, breed_for, couple, no_pair, only_young, open_hatchery, pair_up, pairs, picked,
  ways_on,
}
import ./rules/aim { aim_for }
import ./rules/cabinet { all_habits }
import ./tab_helpers { click_all, open_paused, saved_nest, text_of }

with test_tabs

test "the pairs are listed with the most first, whatever the picks, spring and oil" {
  tab = open_hatchery()
  expect pairs(tab) == [] and not tab.is_visible(no_pair)
  tab.click("Step: Tock's step wheel")
  aim_at(tab, "Hexagon", "Comet")
  expect pairs(tab) == [
    "Filigree and Tock (8)",
    "Tock and Dozy (8)",
    "Bramble and Rover (3)",
    "Bramble and Dozy (3)",
  ]
}

test "just one pair can breed a Ring that's a Show-off" {
  tab = open_hatchery()
  aim_at(tab, "Ring", "Show-off")
  expect pairs(tab) == ["Tock and Dozy (12)"]
  expect text_of(tab, ".found").starts_with("1 pair can breed this")
}

test "pressing a pair makes it the couple with no picks, even if it's the couple already" {
  tab = open_hatchery()
  aim_at(tab, "Hexagon", "Comet")
  (mother, father) = each(("Bramble", "Rover"), ("Rover", "Bramble"), ("Dozy", "Tock"))
  pair_up(tab, mother, father)
  tab.click(css(".part.job-step .offer:last-child > :first-child"))
  expect picked(tab) == 1 and pairs(tab).size == 4
  tab.click("Bramble and Rover (3)")
  expect couple(tab) == ["Bramble Mother", "Rover Father"] and picked(tab) == 0
  expect aim_in(tab) == ["hexagon", "comet"] and text_of(tab, ".open") == "3 mixtures are open"
  expect text_of(tab, ".aim [aria-current=true]") == "Bramble and Rover (3)"
}

test "a go-between counts once it's kept, and no longer once it's retired" {
  tab = open_hatchery()
  aim_at(tab, "Ring", "Comet")
  expect pairs(tab) == [] and tab.is_visible(no_pair)
  expect tab.has_text(css(".aim"), "a stray") and tab.has_text(css(".aim"), "a go-between")
  click_all(tab, ["Reset", "Wind all", "Oil all"])
  pair_up(tab, "Rover", "Dozy")
  click_all(tab, [
    "Step: Rover's turn wheel",
    "Turn: Rover's blink wheel",
    "Blink: Dozy's step wheel",
    "Wings: Dozy's turn wheel",
    "Swivel: Dozy's 30° turns",
    "Shell: Rover's Scarab",
    "Hatch a clutch",
  ])

  aim_at(tab, "Ring", "Comet")
  expect pairs(tab) == [] and tab.is_visible(no_pair)
  name = only_young(tab)
  tab.click("Keep {name}")

  // Until the newcomer's pairs have been looked at, the page doesn't say that there are none.
  expect tab.is_visible("Looking for pairs…") and not tab.is_visible(no_pair)
  expect pairs(tab) == ["Filigree and {name} (16)", "Bramble and {name} (4)"]
  click_all(tab, ["Bench", "Retire Filigree", role(:button, "Retire"), "Hatchery"])
  expect pairs(tab) == ["Bramble and {name} (4)"]
}

test "in a full nest, each pair's count is the one that its forecast gives" {
  set_time_limit(120s)
  tab = open_hatchery()
  aim_at(tab, "Any", "Wallflower")
  for _ in 0..5 { tab.click("Take in a stray") }
  listed = pairs(tab)
  expect listed.size == 45
  for pair in listed {
    tab.click(pair)
    expect pair.ends_with("({text_of(tab, ".open").replace(" mixtures are open", "")})")
  }
}

fn plan_a_star(tab: BrowserTab) {
  breed_for(tab, "Star")
  expect pairs(tab)
    == ["Filigree and Tock (185)", "Filigree and Rover (154)", "Filigree and Bramble (21)"]
  expect couple(tab) == ["Filigree Mother", "Tock Father"]
  tab.click("Filigree and Bramble (21)")
  expect ways_on(tab, "Step") == ["Bramble's turn wheel"]
  expect ways_on(tab, "Turn") == ["Bramble's wings wheel"]
  expect ways_on(tab, "Swivel") == ["Filigree's 150° turns"]
}

test "the Star's drawer leads to a Star, which costs the usual and fills no drawer by hatching" {
  tab = open_paused()
  plan_a_star(tab)
  tab.click("Hatch a clutch")

  // Only one walk is open and it wasn't picked by hand, so there's one of the young.
  expect tab.texts(css(".habits b")) == ["Star"]
  parts = tab.texts(css(".clutch dd"))
  expect [parts[0], parts[1], parts[4]]
    == ["Bramble's turn wheel", "Bramble's wings wheel", "Filigree's"]
  wait(2s)
  tab.click("Bench")
  expect text_of(tab, ".condition") == "Good for 4,700 more ticks."
  tab.click("Cabinet")
  expect text_of(tab, ".cabinet h2") == "0 of 15 habits bred"
}

test "every drawer opens the hatchery with just its own aim, no picks and its first pair" {
  set_time_limit(120s)
  tab = open_hatchery()
  for habit in all_habits {
    aim_at(tab, "Knot", "Show-off")
    tab.click(css(".part.job-step .offer:last-child > :first-child"))
    breed_for(tab, habit.title())
    aim = aim_for(habit)
    expect aim_in(tab) == [aim.shape?.name else "", aim.tempo?.name else ""] and picked(tab) == 0
    parents = tab.texts(css(".compartment:has(.role) .name")).join(" and ")
    expect pairs(tab)[0].starts_with("{parents} (") and couple(tab)[0].contains("Mother")
  }
}

test "a window that watches can plan, and the saved nest stays as it was" {
  (tab, tender) = (open_paused(), open_paused())
  tender.click("Wind Filigree")
  before = saved_nest(tender)
  plan_a_star(tab)
  expect tab.is_disabled("Hatch a clutch")
  wait(2s)
  expect saved_nest(tender) == before
}

test "planning saves nothing, and can all be done by keyboard" {
  tab = open_paused()
  tab.click("Cabinet")
  tab.press_in("Breed for this: Star", "enter")
  wait(50ms)
  expect tab.is_focused("Figure")
  for key in ["tab", "tab", "tab", "enter"] { tab.press(key) }
  expect couple(tab) == ["Filigree Mother", "Rover Father"]
    and tab.is_focused("Filigree and Rover (154)")
  tab.press_in("Swivel: Rover's 120° turns", "space")
  expect text_of(tab, ".open") == "No mixture is open"
  tab.press_in("Reset", "enter")
  wait(2s)
  expect aim_in(tab) == ["", ""] and tab.stored(:local, "nest") is none
}
