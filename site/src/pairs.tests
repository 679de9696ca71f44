// Given an aim, the hatchery lists the pairs that can breed it.
import test_tabs { css, role }
import ./hatchery_helpers {
  aim_at, aim_in, couple, open_hatchery, pair_up, pairs, picked, young_names,
}
import ./tab_helpers { click_all, text_of }

with test_tabs

const no_pair = "No pair in the nest can breed this"

test "the pairs are listed with the most first, whatever the picks, spring and oil" {
  tab = open_hatchery()
  expect pairs(tab) == [] and not tab.is_visible(no_pair)
  tab.click("Step: Tock's step wheel")
  aim_at(tab, "Hexagon", "Comet")
  expect pairs(tab) == [
    "Filigree and Tock (8)",
    "Tock and Dozy (8)",
    "Bramble and Rover (3)",
    "Bramble and Dozy (3)",
  ]
}

test "pressing a pair makes it the couple with no picks, even if it's the couple already" {
  tab = open_hatchery()
  aim_at(tab, "Hexagon", "Comet")
  (mother, father) = each(("Bramble", "Rover"), ("Rover", "Bramble"), ("Dozy", "Tock"))
  pair_up(tab, mother, father)
  tab.click(css(".part.job-step .offer:last-child > :first-child"))
  expect picked(tab) == 1 and pairs(tab).size == 4
  tab.click("Bramble and Rover (3)")
  expect couple(tab) == ["Bramble Mother", "Rover Father"] and picked(tab) == 0
  expect aim_in(tab) == ["hexagon", "comet"] and text_of(tab, ".open") == "3 mixtures are open"
  expect text_of(tab, ".aim [aria-current=true]") == "Bramble and Rover (3)"
}

test "a go-between counts once it's kept, and no longer once it's retired" {
  tab = open_hatchery()
  aim_at(tab, "Ring", "Comet")
  expect pairs(tab) == [] and tab.is_visible(no_pair)
  expect tab.has_text(css(".aim"), "a stray") and tab.has_text(css(".aim"), "a go-between")
  click_all(tab, ["Reset", "Wind all", "Oil all"])
  pair_up(tab, "Rover", "Dozy")
  click_all(tab, [
    "Step: Rover's turn wheel",
    "Turn: Rover's blink wheel",
    "Blink: Dozy's step wheel",
    "Wings: Dozy's turn wheel",
    "Swivel: Dozy's 30° turns",
    "Shell: Rover's Scarab",
    "Hatch a clutch",
  ])

  aim_at(tab, "Ring", "Comet")
  expect pairs(tab) == [] and tab.is_visible(no_pair)
  [name] = young_names(tab) else panic("every part was picked")
  tab.click("Keep {name}")

  // Until the newcomer's pairs have been looked at, the page doesn't say that there are none.
  expect tab.is_visible("Looking for pairs…") and not tab.is_visible(no_pair)
  expect pairs(tab) == ["Filigree and {name} (16)", "Bramble and {name} (4)"]
  click_all(tab, ["Bench", "Retire Filigree", role(:button, "Retire"), "Hatchery"])
  expect pairs(tab) == ["Bramble and {name} (4)"]
}

test "in a full nest, each pair's count is the one that its forecast gives" {
  set_time_limit(120s)
  tab = open_hatchery()
  aim_at(tab, "Any", "Wallflower")
  for _ in 0..5 { tab.click("Take in a stray") }
  listed = pairs(tab)
  expect listed.size == 45
  for pair in listed {
    tab.click(pair)
    expect pair.ends_with("({text_of(tab, ".open").replace(" mixtures are open", "")})")
  }
}
