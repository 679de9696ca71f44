import json
import test_tabs { BrowserTab, css, role, wait }
import ./hatchery_helpers { couple, open_hatchery, pair_up, picked, young_names }
import ./rules/helpers { filigree, wheel_of }
import ./rules/train { Train }
import ./tab_helpers { click_all, open_paused, saved_nest, text_of, tick_of }

with test_tabs

test "the hatchery shows each parent's own gears, path and parts" {
  tab = open_hatchery()
  expect tab.texts(css(".mother .wheel text")) == ["10", "14", "19", "23"]
  expect tab.texts(css(".father .wheel text")) == ["6", "18", "12", "24"]
  expect tab.attribute(css(".father .paper"), "aria-label") == "Tock's path: Square"
  expect text_of(tab, ".part.job-turn text") == "10 | 14 | 19 | 23 | 6 | 18 | 12 | 24"
  expect tab.attribute("Turn: Filigree's step wheel", "data-tip")
    == "Filigree's step wheel: 10 teeth, pegged at 2, 8"
}

test "the picker shows each wheel's ruby, in the rows where it counts" {
  tab = open_hatchery()
  rubies = ["step", "turn", "blink", "wings"].map(job => tab.count(css(".part.job-{job} .ruby")))
  expect rubies == [8, 0, 0, 8]

  // Tooth 5 of 14 is 128° round.
  chip = "Wings: Filigree's turn wheel"
  expect tab.attribute(chip, "data-tip").map(tip => tip.ends_with("pegged at 5 (ruby), 14")) == true
  expect tab.attribute(css(`[aria-label="` + chip + `"] .ruby`), "transform") == "rotate(-128)"
}

test "a wheel's tip says which pegs steer left, but calls a ruby just a ruby where it counts" {
  tab = open_hatchery()
  pair_up(tab, "Filigree", "Bramble")
  expect tab.attribute("Turn: Bramble's turn wheel", "data-tip")
    == "Bramble's turn wheel: 9 teeth, pegged at 3 (left), 4 (left), 7 (left), 8"
  expect tab.attribute("Step: Bramble's turn wheel", "data-tip")
    == "Bramble's turn wheel: 9 teeth, pegged at 3 (ruby), 4 (left), 7 (left), 8"
}

test "a hatchling that's kept joins the nest, and can be watched" {
  tab = open_hatchery()
  expect tab.is_visible("No eggs have hatched yet")
  tab.click("Hatch a clutch")
  [_, name, _] = young_names(tab) else panic("a clutch has three young")
  tab.click("Keep {name}")
  expect tab.texts(css(".compartment .name"))[5..] == [name]
  tab.click("Watch {name}")
  expect text_of(tab, ".notes h2") == name and tick_of(tab) == 0
  expect text_of(tab, ".pedigree").ends_with("generation 2, from Filigree and Tock")
}

test "parts that are picked by hand give the beetle that was planned" {
  tab = open_hatchery()
  click_all(tab, [
    "Step: Tock's step wheel",
    "Turn: Tock's turn wheel",
    "Blink: Filigree's step wheel",
    "Wings: Filigree's blink wheel",
    "Swivel: Filigree's 150° turns",
    "Hatch a clutch",
  ])

  // Tock's equal sides with Filigree's sharp turns make a star, and 6 and 19 teeth meet every 114.
  expect tab.texts(css(".habits")) == ["Star Flourishes every 114 ticks"]
  expect tab.texts(css(".clutch .wheel text")) == ["6", "18", "10", "19"]
  expect text_of(tab, ".clutch dt") == "Step 6 | Turn 18 | Blink 10 | Wings 19 | Swivel 150°"
  expect tab.texts(css(".clutch dd")) == [
    "Tock's step wheel",
    "Tock's turn wheel",
    "Filigree's step wheel",
    "Filigree's blink wheel",
    "Filigree's",
  ]
}

test "wheels that don't fit are refused at no cost, until one is changed" {
  tab = open_hatchery()
  click_all(tab, [
    "Step: Filigree's wings wheel",
    "Turn: Tock's wings wheel",
    "Blink: Filigree's blink wheel",
    "Wings: Tock's turn wheel",
  ])

  expect text_of(tab, ".verdict")
    .starts_with("Nothing fits. The hatchery couldn't find a way to mesh")
  expect young_names(tab).is_empty() and tab.is_disabled("Hatch a clutch")
  tab.click("Step: by chance")
  expect tab.is_enabled("Hatch a clutch")
  tab.click("Bench")
  expect text_of(tab, ".condition") == "Good for 5,700 more ticks."
}

test "the hatchery doesn't say that there's no room for wheels that its search can't place" {
  tab = open_hatchery()
  click_all(tab, [
    "Step: Filigree's step wheel",
    "Turn: Filigree's blink wheel",
    "Blink: Tock's turn wheel",
    "Wings: Tock's wings wheel",
  ])

  // These seats pass the check that every train has to, at angles that the search doesn't try.
  wheels = json.encode([10, 19, 18, 24].map(teeth => wheel_of(teeth, [1])))
  seats = `[{"x":0,"y":-254,"teeth":10},{"x":-96,"y":-226,"teeth":10},`
    + `{"x":-113,"y":-82,"teeth":19},{"x":72,"y":-82,"teeth":18},{"x":72,"y":128,"teeth":24}]`
  by_hand = `{"shell":"scarab","wheels":` + wheels + `,"seats":` + seats + "}"
  expect json.try_decode<Train>(by_hand) is not none
  expect text_of(tab, ".verdict")
    .starts_with("Nothing fits. The hatchery couldn't find a way to mesh")
}

test "one parent can't give all four wheels" {
  tab = open_hatchery()
  for job in ["Step", "Turn", "Blink", "Wings"] {
    tab.click("{job}: Tock's {job.lower_ascii()} wheel")
  }

  expect text_of(tab, ".verdict") == "The young need at least one wheel from each parent."
  expect tab.is_disabled("Hatch a clutch")
  tab.click("Reset")
  expect picked(tab) == 0 and tab.is_enabled("Hatch a clutch")
}

test "a wheel that's picked for a second job leaves the first" {
  tab = open_hatchery()
  click_all(tab, ["Step: Tock's step wheel", "Wings: Tock's step wheel"])
  expect picked(tab) == 1 and tab.attribute("Step: by chance", "aria-pressed") == "true"
  tab.click("Wings: Tock's step wheel")
  expect picked(tab) == 0
}

test "parents are picked from the tray or the lists, and are never the same beetle" {
  tab = open_hatchery()
  tab.click("Step: Tock's step wheel")
  click_all(tab, [css(".compartment[aria-label=Rover]"), css(".compartment[aria-label=Bramble]")])
  expect couple(tab) == ["Bramble Father", "Rover Mother"] and picked(tab) == 0
  tab.type(css(".father select"), "Rover")
  expect couple(tab) == ["Bramble Mother", "Rover Father"]
}

test "a parent that's retired gives way to another" {
  tab = open_hatchery()
  tab.type(css(".mother select"), "Bramble")
  click_all(tab, ["Bench", "Bramble", "Retire Bramble", role(:button, "Retire"), "Hatchery"])
  expect couple(tab) == ["Filigree Mother", "Tock Father"]
}

test "tired parents have to be wound and oiled" {
  tab = open_hatchery()
  for _ in 0..4 {
    tab.click("Hatch a clutch")
    wait(1s)
  }

  expect text_of(tab, ".verdict") == "Each parent needs 1,000 ticks of spring."
  tab.click("Wind all")
  expect text_of(tab, ".verdict") == "Each parent needs 2,000 ticks of oil."
  expect tab.is_disabled("Hatch a clutch")
  tab.click("Wind and oil both")
  expect tab.is_enabled("Hatch a clutch")
}

test "a clutch waits through a reload, and for room in a full nest" {
  set_time_limit(120s)
  tab = open_hatchery()
  tab.click("Hatch a clutch")
  names = young_names(tab)
  for _ in 0..5 { tab.click("Take in a stray") }
  expect tab.is_disabled("Keep {names[0]}") and not tab.is_visible("Take in a stray")
  expect tab.has_text(css(".report"), "The nest is full")

  tab.reload()
  click_all(tab, ["Retire Filigree", role(:button, "Retire"), "Hatchery", "Keep {names[0]}"])
  expect young_names(tab) == names and tab.count(css(".compartment")) == 10
}

test "the tinkerer is warned that the next clutch replaces this one, even in a full nest" {
  tab = open_hatchery()
  tab.click("Hatch a clutch")
  for _ in 0..each(0, 5) { tab.click("Take in a stray") }
  expect tab.has_text(css(".report"), "Any that you don't keep make way for the next clutch.")
}

test "a hatchling that's kept in one tab can't be kept again in another" {
  first = open_hatchery()
  first.click("Hatch a clutch")
  name = copy young_names(first)[0]
  second = open_hatchery()
  click_all(first, ["Tend it here", "Keep {name}"])
  expect second.is_visible("Watch {name}") and second.count(css(".compartment")) == 6
}

test "Breed takes the beetle on the bench to the hatchery, where the next pick is her mate" {
  tab = open_paused()
  click_all(tab, ["Rover", "Breed from Rover", css(".compartment[aria-label=Bramble]")])
  expect couple(tab) == ["Bramble Father", "Rover Mother"]
}

test "a double click hatches one clutch, and a press a second later hatches another" {
  tab = open_hatchery()
  tab.double_click("Hatch a clutch")
  first = young_names(tab)
  tab.click("Bench")
  expect text_of(tab, ".condition") == "Good for 4,700 more ticks."
  wait(1s)
  click_all(tab, ["Hatchery", "Hatch a clutch"])
  expect young_names(tab) != first
  tab.click("Bench")
  expect text_of(tab, ".condition") == "Good for 3,700 more ticks."
}

type Press = mouse | touch | enter | space | after_leaving

fn press_hatch(tab: BrowserTab, press: Press) {
  match press {
    :mouse => tab.click("Hatch a clutch")
    :touch => tab.tap("Hatch a clutch")
    :enter | :space => tab.press_in("Hatch a clutch", press.name)
    :after_leaving => click_all(tab, ["Bench", "Hatchery", "Hatch a clutch"])
  }
}

test "however it's pressed, the hatchery does nothing for half a second after it has hatched" {
  set_time_limit(120s)
  (tab, presses) = (open_hatchery(), [Press.all[each(0..5)], Press.all[each(0..5)]])
  var since_hatching = 1s
  for at, gap in [0ms, 0ms, 250ms, 240ms, 20ms, 490ms, 600ms] {
    wait(gap)
    since_hatching += gap
    before = tab.stored(:local, "nest")
    press_hatch(tab, presses[at % 2])
    expect (tab.stored(:local, "nest") != before) == (since_hatching > 500ms)
    if since_hatching > 500ms { since_hatching = 0ms }
  }
}

test "a double click on a phone, where hatching scrolls the page, presses nothing else" {
  tab = open_hatchery()
  tab.resize(360, each(600, 740))
  tab.double_click("Hatch a clutch")
  nest = saved_nest(tab)
  expect nest.beetles.size == 5 and nest.find(filigree.id)?.motor.spring == 4700
}

test "a double click takes in one stray" {
  tab = open_paused()
  tab.double_click("Take in a stray")
  expect saved_nest(tab).beetles.size == 6
}
