// The rules prove what each change does to a nest. These check that the buttons make those changes,
// and no others.
import test_tabs { BrowserTab, role, wait }
import ./hatchery_helpers { young_names }
import ./rules/beetle { Design }
import ./rules/helpers { bramble, dozy, filigree, founders_designs, rover }
import ./tab_helpers { click_all, open_paused, saved_nest, saved_ticks, text_of, tick_times }

with test_tabs

fn saved_designs(tab: BrowserTab) -> List<Design> {
  saved_nest(tab).beetles.map(beetle => beetle.design)
}

// The three ticks haven't been saved yet, so the next change has to keep those too.
fn open_three_ticks_on() -> BrowserTab {
  tab = open_paused()
  tick_times(tab, 3)
  tab
}

test "retiring a beetle leaves the others their gears and ticks" {
  tab = open_three_ticks_on()
  click_all(tab, ["Tock", "Retire Tock", role(:button, "Retire")])
  wait(2s)
  expect saved_ticks(tab) == [303, 93, 103, 200]
  expect saved_designs(tab) == [filigree, bramble, rover, dozy].map(it => it.design)
}

test "a stray starts on tick 0, and leaves the others their gears and ticks" {
  tab = open_three_ticks_on()
  tab.click("Take in a stray")
  wait(2s)
  expect saved_ticks(tab) == [303, 33, 93, 103, 200, 0]
  expect saved_designs(tab)[..5] == founders_designs()
}

test "a hatchling starts on tick 0, and leaves the others their gears and ticks" {
  tab = open_three_ticks_on()
  click_all(tab, ["Hatchery", "Hatch a clutch"])
  tick_times(tab, 1)
  tab.click("Keep {young_names(tab)[0]}")
  wait(2s)
  expect saved_ticks(tab) == [304, 34, 94, 104, 200, 0]
  expect saved_designs(tab)[..5] == founders_designs()
}

test "a beetle that's wound isn't owed the ticks that it sat out" {
  tab = open_three_ticks_on()
  click_all(tab, ["Wind all", "Oil all"])
  wait(2s)
  expect saved_ticks(tab) == [303, 33, 93, 103, 200]
  expect saved_designs(tab) == founders_designs()
}

test "skipping changes no gears, and no other beetle's ticks" {
  tab = open_three_ticks_on()
  click_all(tab, ["Dozy", "Wind Dozy"])

  // Dozy takes 3 paces in 11 ticks for 4 cycles of 99, and the last is by the peg on tooth 9.
  expect text_of(tab, ".path p").ends_with("It's home after 108 paces, on tick 394.")
  click_all(tab, ["Finish the figure", "Filigree", "Skip to it", "Skip to it"])
  wait(2s)
  expect saved_ticks(tab) == [592, 33, 93, 103, 394]
  expect saved_designs(tab) == founders_designs()
}
