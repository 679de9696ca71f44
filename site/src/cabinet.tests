import test_tabs { BrowserTab, css, open_tab, role, wait }
import ./hatchery_helpers { couple, only_young, young_names }
import ./rules/cabinet { Specimen, all_habits }
import ./rules/founders { founders }
import ./rules/helpers { tock }
import ./tab_helpers {
  click_all, open_paused, stated_flourish, store_nest, text_of, tick_of, tick_times,
}

with test_tabs

// Hatches a beetle that walks a star in 214 ticks, and returns its name. Its rubies are on tooth 1
// of 6 and tooth 2 of 10, so they never meet.
fn hatch_star(tab: BrowserTab) -> Text {
  click_all(tab, [
    "Hatchery",
    "Step: Tock's step wheel",
    "Turn: Tock's turn wheel",
    "Blink: Tock's blink wheel",
    "Wings: Filigree's step wheel",
    "Swivel: Filigree's 150° turns",
    "Hatch a clutch",
  ])

  only_young(tab)
}

test "the founders fill no drawers" {
  tab = open_paused()
  click_all(tab, ["Finish the figure", "Cabinet"])
  expect text_of(tab, ".cabinet h2") == "0 of 15 habits bred"
  expect tab.count(css(".cabinet li")) == 15
}

test "the cabinet says how a drawer is filled, until the last one is" {
  tab = open_paused()
  tab.click("Cabinet")
  specimens = all_habits.map(habit => Specimen { habit, name: "Pip", design: tock.design })
  store_nest(tab, founders(), specimens: specimens.filter(it => it.habit != :wallflower))
  expect text_of(tab, ".cabinet h2") == "14 of 15 habits bred"
  expect text_of(tab, ".cabinet header p")
    == "A drawer is filled when a beetle that you've hatched and kept shows the habit."
  store_nest(tab, founders(), specimens: specimens)
  expect text_of(tab, ".cabinet h2") == "15 of 15 habits bred"
  expect text_of(tab, ".cabinet header p") == "Every drawer is full. You're a master tinkerer."
}

test "a habit is collected on the tick that it has been shown, and not before" {
  tab = open_paused()
  name = hatch_star(tab)
  expect text_of(tab, ".news") == "New: Star, Wallflower"
  click_all(tab, ["Keep {name}", "Cabinet"])
  tick_times(tab, 59)
  wait(1s)
  expect tab.count(css(".filled")) == 0
  tick_times(tab, 1)
  wait(1s)
  expect tab.texts(css(".filled h3")) == ["Wallflower"]
  expect tab.is_visible("{name} has earned a place in the cabinet: Wallflower.")
  tab.click("Hatchery")
  expect text_of(tab, ".news") == "New: Star"
}

test "a specimen outlasts its beetle, and isn't displaced by a later one" {
  tab = open_paused()
  first = hatch_star(tab)
  click_all(tab, ["Keep {first}", "Watch {first}", "Finish the figure"])
  click_all(tab, ["Retire {first}", role(:button, "Retire"), "Hatchery"])
  expect tab.is_disabled("Retired") and tab.count(css(".news")) == 0

  wait(1s)
  tab.click("Hatch a clutch")
  second = only_young(tab)
  click_all(tab, ["Keep {second}", "Watch {second}", "Finish the figure"])
  tab.reload()
  tab.click("Cabinet")
  expect text_of(tab, ".cabinet h2") == "2 of 15 habits bred"
  expect tab.texts(css(".filled h3")) == ["Star", "Wallflower"]
  expect tab.texts(css(".filled p"))[0] == "{first}: 6 · 18 · 12 · 10"

  // The star has twelve strokes of six paces.
  expect tab.attribute(css(".cabinet li:nth-child(5) .ink"), "pathLength") == "72"
}

// Hatches young with these wheels for Step, Turn, Blink and Wings, and returns the first's name.
fn hatch_from(tab: BrowserTab, mother: Str, father: Str, wheels: [Str; 4]) -> Text {
  click_all(tab, ["Wind all", "Oil all", mother, "Breed from {mother}"])
  tab.click(css(".compartment[aria-label={father}]"))
  for at, job in ["Step", "Turn", "Blink", "Wings"] { tab.click("{job}: {wheels[at]} wheel") }
  tab.click("Hatch a clutch")
  young_names(tab)[0]
}

fn hatch_comet(tab: BrowserTab) -> Text {
  hatch_from(tab, "Tock", "Dozy", ["Tock's wings", "Tock's step", "Tock's turn", "Dozy's wings"])
}

// Keeps this hatchling and runs it to its first flourish. Returns the drawers for rhythm that fill.
fn rhythms_earned(tab: BrowserTab, name: Str, period: Int) -> List<Text> {
  expect text_of(tab, ".clutch li:first-child .habits").ends_with("every {period} ticks")
  click_all(tab, ["Keep {name}", "Watch {name}", "Skip to it", "Cabinet"])
  earned = tab.texts(css(".filled h3")).filter(habit => habit == "Show-off" or habit == "Comet")

  // Those drawers give the rhythm, and no others do.
  expect tab.texts(css(".filled p + p")) == earned.map(_ => "Flourishes every {period} ticks")
  earned
}

test "a beetle that flourishes every 24 ticks is a Show-off" {
  tab = open_paused()
  wheels = ["Tock's step", "Filigree's step", "Filigree's turn", "Tock's wings"]
  expect rhythms_earned(tab, hatch_from(tab, "Tock", "Filigree", wheels), 24) == ["Show-off"]
}

test "a beetle that flourishes every 27 ticks isn't a Show-off" {
  tab = open_paused()
  wheels = ["Bramble's wings", "Bramble's step", "Bramble's turn", "Dozy's turn"]
  expect rhythms_earned(tab, hatch_from(tab, "Bramble", "Dozy", wheels), 27) == []
}

test "a beetle that flourishes every 391 ticks isn't a Comet" {
  tab = open_paused()
  wheels = ["Filigree's wings", "Filigree's step", "Filigree's turn", "Dozy's wings"]
  expect rhythms_earned(tab, hatch_from(tab, "Filigree", "Dozy", wheels), 391) == []
}

test "a beetle that flourishes every 408 ticks is a Comet" {
  tab = open_paused()
  expect rhythms_earned(tab, hatch_comet(tab), 408) == ["Comet"]
}

test "the Comet's drawer fills on its first flourish, and not a tick sooner" {
  set_time_limit(120s)
  tab = open_paused()
  name = hatch_comet(tab)
  click_all(tab, ["Keep {name}", "Watch {name}"])
  expect stated_flourish(tab) == 397
  for (ticks, comets) in [(396, 0), (1, 1)] {
    tab.click("Cabinet")
    tick_times(tab, ticks)
    wait(1s)
    expect tab.count(css(".filled h3", text: "Comet")) == comets
  }

  tab.click("Bench")
  expect tick_of(tab) == 397
}

test "a stray fills no drawers, though it runs until its spring gives out" {
  set_time_limit(120s)
  tab = open_paused()
  tab.set_frame_rate(4)
  tab.type("Speed", "Whirring")
  click_all(tab, ["Take in a stray", "Play"])
  wait(40s)
  expect tick_of(tab) == 6000 and text_of(tab, ".condition").starts_with("Run down")
  tab.click("Cabinet")
  expect text_of(tab, ".cabinet h2") == "0 of 15 habits bred"
}

test "the README's example goes from a first visit to a filled drawer" {
  tab = open_tab("/")
  expect tab.count(css(".compartment")) == 5
  tab.click("Cabinet")
  expect tab.is_visible("0 of 15 habits bred")
  tab.click("Breed for this: Star")
  wait(50ms)
  expect couple(tab) == ["Filigree Mother", "Tock Father"]
  expect tab.is_visible("185 mixtures are open")
  tab.click("Hatch a clutch")
  expect tab.texts(css(".habits b")).all(figure => figure == "Star")
  name = copy young_names(tab)[0]
  click_all(tab, ["Keep {name}", "Watch {name}", "Finish the figure", "Cabinet"])
  expect text_of(tab, ".filled h3").starts_with("Star")
  expect text_of(tab, ".filled p").starts_with("{name}: ")
}
