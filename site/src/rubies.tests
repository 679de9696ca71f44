// A beetle's rubies can be moved from peg to peg at the bench.
import test_tabs { BrowserTab, becomes_true, css, wait }
import ./hatchery_helpers { aim_at, pairs, young_names }
import ./rules/helpers { rover }
import ./svg_helpers { attribute_of }
import ./tab_helpers {
  click_all, open_paused, saved_nest, stated_flourish, store_probes, text_of, tick_of, tick_times,
}

with test_tabs

const move_step = "Move step ruby"
const move_wings = "Move wings ruby"

fn open_on(name: Str) -> BrowserTab {
  tab = open_paused()
  tab.click(name)
  tab
}

test "Rover flourishes once its step ruby is moved, which costs it nothing" {
  tab = open_on("Rover")
  walker = tab.attribute(css(".tracing .walker"), "transform")
  expect tick_of(tab) == 100 and stated_flourish(tab) is none
  tab.click(move_step)
  expect text_of(tab, ".flourish p").starts_with("The rubies line up every 88 ticks.")
  expect stated_flourish(tab) == 181 and tick_of(tab) == 100
  expect text_of(tab, ".condition") == "Good for 4,200 more ticks."
  expect tab.attribute(css(".tracing .walker"), "transform") == walker
  tab.click("Skip to it")
  expect tick_of(tab) == 181 and text_of(tab, ".fanfare") == "Flourish on tick 181"
}

test "moving both of Rover's rubies parts them again, and the keyboard keeps its place" {
  tab = open_on("Rover")
  tab.press_in(move_wings, "enter")
  expect stated_flourish(tab) == 170 and tab.is_focused(move_wings)
  for key in ["shift+tab", "space"] { tab.press(key) }
  expect stated_flourish(tab) is none and tab.is_focused(move_step)
  expect tab.has_text(css(".flourish p"), "The rubies are on teeth 5 and 16,")
}

test "Bramble's step ruby goes round its four pegs, and its path stays as it was" {
  tab = open_on("Bramble")
  ink = tab.attribute(css(".tracing .ink"), "d")
  expect stated_flourish(tab) == 155
  for next in [263, 236, 209, 155] {
    tab.click(move_step)
    expect stated_flourish(tab) == next and tick_of(tab) == 90 and tab.is_disabled(move_wings)
    expect text_of(tab, ".path h3") == "Path Trefoil"
    expect text_of(tab, ".path p").ends_with("It's home after 108 paces, on tick 188.")
    expect tab.attribute(css(".tracing .ink"), "d") == ink
  }
}

test "the ruby of a beetle that's run down can be moved, and the move is saved" {
  tab = open_on("Dozy")
  expect stated_flourish(tab) == 278
  tab.click(move_step)
  expect stated_flourish(tab) == 227
  tab.reload()
  tab.click("Dozy")
  expect tick_of(tab) == 200 and stated_flourish(tab) == 227
  expect text_of(tab, ".condition").starts_with("Run down.")
}

test "a ruby can be moved while the clock runs, which loses no tick" {
  set_time_limit(120s)
  tab = open_on("Rover")
  tab.set_frame_rate(16)
  tab.click("Play")
  wait(1500ms)
  tick = tick_of(tab)
  tab.click(move_step)
  expect tick > 100 and tick_of(tab) == tick and tab.is_visible("Pause")
  expect saved_nest(tab).find(rover.id)?.rubies_since == tick
  expect becomes_true(10s, () => tab.count(css(".under-glass .halo")) == 1)
  expect tick_of(tab) == 181
}

test "the picker, the forecast, the pairs and the young follow Tock's moved ruby" {
  tab = open_on("Tock")

  // The pairs have been counted once already.
  if each(false, true) { wait(1s) }
  tab.click(move_step)
  expect stated_flourish(tab) is none
  tab.click("Hatchery")
  expect tab.attribute("Step: Tock's step wheel", "data-tip")
    == "Tock's step wheel: 6 teeth, pegged at 1, 4 (ruby)"
  counts = tab.texts(css(".forecast li"))
  expect text_of(tab, ".open") == "4,832 mixtures are open" and counts.has("Wallflower 1,850")
  expect not counts.any(count => count.starts_with("Show-off"))
  aim_at(tab, "Any", "Show-off")
  expect pairs(tab) == ["Tock and Rover (472)", "Bramble and Rover (206)"]
  click_all(tab, ["Tock and Rover (472)", "Hatch a clutch"])
  habits = tab.texts(css(".clutch .habits"))
  expect habits.size == 3 and habits.all(said => said.ends_with("Flourishes every 24 ticks"))
}

test "the young get a ruby where it is as they hatch, and keep it when the parent's moves on" {
  tab = open_paused()
  tab.click(move_step)
  expect stated_flourish(tab) == 408
  click_all(tab, ["Hatchery", "Step: Filigree's step wheel", "Wings: Filigree's wings wheel"])
  expect text_of(tab, ".beat") == "The first flourish is on tick 178, and then every 230 ticks."
  click_all(tab, ["Hatch a clutch", "Bench", move_step, "Hatchery"])
  expect text_of(tab, ".beat") == "The first flourish is on tick 132, and then every 230 ticks."
  name = copy young_names(tab)[0]
  click_all(tab, ["Keep {name}", "Watch {name}"])
  expect stated_flourish(tab) == 178
  tab.click("Filigree")
  expect stated_flourish(tab) == 362
}

test "a window that watches can't move a ruby, and follows one that's moved in the other" {
  (first, second) = (open_on("Rover"), open_on("Rover"))
  second.click(move_step)
  expect first.is_disabled(move_step) and first.is_disabled(move_wings)
  expect becomes_true(2s, () => stated_flourish(first) == 181)
  first.click("Tend it here")
  first.click(move_wings)
  expect second.is_disabled(move_step) and becomes_true(2s, () => stated_flourish(second) is none)
}

test "the glass and the score show a moved ruby on its new peg, and every peg where it was" {
  tab = open_on("Rover")
  places = peg_places(tab)
  expect ruby_beats(tab, "step") == [106, 114] and ruby_beats(tab, "wings") == [115]
  click_all(tab, [move_step, move_step, move_wings])
  expect peg_places(tab) == places
  expect tab.count(css(".under-glass .ruby")) == 2
  expect tab.count(css(".under-glass .job-step .ruby:nth-of-type(3)")) == 1
  expect tab.count(css(".under-glass .job-wings .ruby:nth-of-type(2)")) == 1
  expect ruby_beats(tab, "step") == [102, 110, 118] and ruby_beats(tab, "wings") == [104]
  expect stated_flourish(tab) == 126 and tab.texts(css(".flourish-tick")) == ["126"]
}

fn peg_places(tab: BrowserTab) -> List<Text> {
  [("step", 1), ("step", 2), ("step", 3), ("wings", 1), ("wings", 2)].map(((job, nth)) => {
    peg = ".under-glass .job-{job} .peg:nth-of-type({nth})"
    "{attribute_of(tab, peg, "cx")} {attribute_of(tab, peg, "cy")}"
  })
}

// The ticks from 101 to 120 on which the score has this wheel's ruby.
fn ruby_beats(tab: BrowserTab, job: Str) -> List<Int> {
  ticks = List.filled_by(20, at => 101 + at)
  ticks.filter(tick => tab.count(css(".beat[data-tick='{tick}'] .job-{job}.ruby")) == 1)
}

test "a move makes up no flourish, even on its own tick, and the next one is counted" {
  // With its step ruby on tooth 5, Rover would have flourished on ticks 5 and 93.
  (tab, moved_on) = (open_paused(), each(93, 96, 100))
  store_probes(tab, rover.design, moved_on)
  drawn = beetle_as_drawn(tab)
  tab.click(move_step)
  expect text_of(tab, ".flourish p").ends_with("They haven't since one was moved.")
  expect tab.count(css(".halo, .beam, .fanfare, .star:not(.foretold), .score .flourish")) == 0
  expect beetle_as_drawn(tab) == drawn

  tab.click("Skip to it")
  tab.reload()
  tab.click("Pause")
  expect text_of(tab, ".flourish p").ends_with("They've met once since one was moved.")
  for mark in [
    ".under-glass .halo", ".tray .halo", ".beam", ".fanfare", ".star:not(.foretold)",
    ".score .flourish",
  ] {
    expect tab.count(css(mark)) == 1
  }
}

// Its wing cases and a leg, under the glass.
fn beetle_as_drawn(tab: BrowserTab) -> List<Text> {
  [
    ".wing-case[transform^='scale(1 1)']",
    ".beetle > g[transform='scale(1 1)'] > .leg:first-child",
  ].map(part => attribute_of(tab, ".under-glass {part}", "transform"))
}

test "the paper's stars start afresh, and the hollow one marks where the next flourish is made" {
  tab = open_paused()
  before = attribute_of(tab, ".star.foretold", "transform")
  expect tab.count(css(".star")) == 2
  tab.click(move_step)
  foretold = attribute_of(tab, ".star.foretold", "transform")
  expect tab.count(css(".star")) == 1 and foretold != before
  tab.click("Skip to it")
  expect attribute_of(tab, ".tracing .walker", "transform").starts_with(foretold)
  tab.click("Skip to it")
  expect text_of(tab, ".flourish p").ends_with("They've met 2 times since one was moved.")
  expect tab.count(css(".star:not(.foretold)")) == 2
}

test "at Whirring the glass names no flourish from before a move" {
  tab = open_paused()
  tab.set_frame_rate(20)
  tab.type("Speed", "Whirring")
  tab.click("Play")
  expect text_of(tab, ".fanfare") == "Flourish on tick 132"
  tab.click(move_step)
  expect text_of(tab, ".fanfare") == ""
  wait(1s)
  expect text_of(tab, ".fanfare") == "Flourish on tick 408"
}

test "a habit that has just been shown gets its drawer, though a ruby is moved before the save" {
  tab = open_paused()
  click_all(tab, [
    "Hatchery",
    "Step: Tock's step wheel",
    "Wings: Tock's wings wheel",
    "Hatch a clutch",
  ])
  name = copy young_names(tab)[0]
  click_all(tab, ["Keep {name}", "Watch {name}"])
  tick_times(tab, 13)
  expect saved_nest(tab).specimens == []
  tab.click(move_step)
  expect stated_flourish(tab) is none
  tab.click("Cabinet")
  expect tab.texts(css(".filled h3")) == ["Show-off"]
  expect tab.texts(css(".filled p + p")) == ["Flourishes every 24 ticks"]
}
