// The question that's asked before a beetle retires.
import test_tabs { BrowserTab, css, role, wait }
import ./hatchery_helpers { aim_at, aim_in, breed_for, no_pair, pairs, young_names }
import ./rules/stray { stray_design }
import ./tab_helpers { click_all, open_paused, store_probes, text_of }

with test_tabs

test "a beetle is retired only once that's confirmed, and the last pair stays" {
  tab = open_paused()
  tab.click("Retire Filigree")
  tab.press("escape")
  expect tab.count(css(".compartment")) == 5
  for name in ["Filigree", "Tock", "Bramble"] {
    tab.click("Retire {name}")
    tab.click(role(:button, "Retire"))
  }

  expect tab.texts(css(".compartment .name")) == ["Rover", "Dozy"]
  expect tab.is_disabled("Retire Rover")
}

test "the keyboard can find out why the last pair can't be retired" {
  tab = open_paused()
  store_probes(tab, stray_design(0), 0)
  tab.press_in("Breed from Probe", "tab")
  wait(1s)
  expect tab.texts(role(:tooltip)) == ["The last pair has to stay"]
  tab.press("enter")
  expect tab.count(role(:button, "Retire")) == 0
}

// What the question about retiring this beetle says about drawers. It's left open.
fn warning_about(tab: BrowserTab, name: Str) -> Text {
  click_all(tab, ["Bench", name, "Retire {name}"])
  wait(50ms)
  text_of(tab, "dialog p")
    .replace("It leaves the nest for good, and takes its gears with it.", "")
    .trim()
}

test "the question about retiring names the drawers that need the beetle, and can be overruled" {
  tab = open_paused()
  for (name, warning) in [
    ("Filigree", "Without it, no pair could breed for this empty drawer: Star."),
    ("Tock", ""),
    ("Dozy", "Without it, no pair could breed for this empty drawer: Ring."),
  ] {
    expect warning_about(tab, name) == warning
    tab.click(role(:button, if name == "Dozy" { "Retire" } else { "Cancel" }))
  }

  breed_for(tab, "Ring")
  expect pairs(tab) == [] and tab.is_visible(no_pair) and aim_in(tab) == ["ring", ""]
}

test "the question leaves out a drawer once it's filled, and names every one that isn't" {
  tab = open_paused()
  breed_for(tab, "Star")
  tab.click("Hatch a clutch")
  name = copy young_names(tab)[0]
  click_all(tab, ["Keep {name}", "Watch {name}", "Finish the figure"])
  expect warning_about(tab, name) == ""
  tab.click(role(:button, "Retire"))
  expect warning_about(tab, "Filigree") == ""
  tab.click(role(:button, "Retire"))
  _ = warning_about(tab, "Rover")
  tab.click(role(:button, "Retire"))
  expect warning_about(tab, "Dozy").ends_with("these empty drawers: Ring, Rose window.")
  tab.click(role(:button, "Retire"))
  for drawer in ["Ring", "Rose window"] {
    breed_for(tab, drawer)
    expect tab.is_visible(no_pair)
  }
}

test "the question and the pairs go by where the rubies are now" {
  set_time_limit(120s)
  tab = open_paused()
  click_all(tab, ["Tock", "Move step ruby"])
  for name in ["Rover", "Bramble"] {
    _ = warning_about(tab, name)
    tab.click(role(:button, "Retire"))
  }

  tab.click("Hatchery")
  aim_at(tab, "Any", "Show-off")
  expect pairs(tab) == [] and tab.is_visible(no_pair)
  expect warning_about(tab, "Tock").ends_with("drawers: Square, Ring, Star, Shuttle, Ribbon.")
  click_all(tab, [role(:button, "Cancel"), "Move step ruby"])
  expect warning_about(tab, "Tock")
    .ends_with("drawers: Square, Ring, Star, Shuttle, Ribbon, Show-off.")
  click_all(tab, [role(:button, "Cancel"), "Hatchery"])
  expect pairs(tab) == ["Filigree and Tock (148)", "Tock and Dozy (144)"]
}
