import json
import test_tabs { css, role }
import ./rules/nest { Nest }
import ./tab_helpers { open_paused, text_of, tick_of, tick_times }

with test_tabs

test "the notes give Filigree's path and its next flourish" {
  tab = open_paused()
  expect text_of(tab, ".pedigree") == "Scarab, one of the founders"
  expect text_of(tab, ".path h3") == "Path Snowflake"

  // It takes 2 paces in 10 ticks for 420 ticks, and the last is by the peg on tooth 8.
  expect text_of(tab, ".path p")
    == "The same twist, six times round. It's home after 84 paces, on tick 418."

  // 132 and 362 are both 2 past a multiple of 10, and 17 past a multiple of 23.
  expect text_of(tab, ".flourish h3") == "Next flourish Tick 362"
  expect text_of(tab, ".flourish p")
    == "The rubies line up every 230 ticks. They've met once so far."
  expect text_of(tab, ".countdown") == "62 ticks to go"
}

test "the flourish comes on the stated tick, and not before" {
  tab = open_paused()
  for _ in 0..61 {
    tick_times(tab, 1)
    expect tab.count(css(".under-glass .halo")) == 0
  }

  expect text_of(tab, ".countdown") == "1 tick to go"
  tick_times(tab, 1)
  expect tick_of(tab) == 362 and tab.count(css(".under-glass .halo")) == 1
  expect text_of(tab, ".fanfare") == "Flourish on tick 362"
  expect text_of(tab, ".flourish h3") == "Next flourish Tick 592"
}

test "skipping stops the clock on the flourish, and moves no other beetle" {
  tab = open_paused()
  tab.click("Play")
  tab.click("Skip to it")
  tab.click("Skip to it")
  expect tick_of(tab) == 592 and tab.is_visible("Play")
  expect text_of(tab, ".fanfare") == "Flourish on tick 592"
  expect text_of(tab, ".flourish p").ends_with("They've met 3 times so far.")
  expect text_of(tab, ".condition") == "Good for 5,408 more ticks."
  tab.click("Tock")
  expect tick_of(tab) == 30
}

test "a beetle can't skip further than its spring will take it" {
  tab = open_paused()
  tab.click("Dozy")
  expect tab.is_disabled("Skip to it") and tab.is_disabled("Finish the figure")
  expect text_of(tab, ".countdown") == "Needs winding first"
  tab.click("Wind all")
  expect tab.is_enabled("Skip to it") and tab.is_enabled("Finish the figure")
}

test "finishing the figure inks all of it" {
  tab = open_paused()
  tab.click("Finish the figure")
  expect tick_of(tab) == 418 and tab.is_disabled("Finished")
  expect tab.attribute(css(".tracing .ink"), "stroke-dasharray") == "84.00 85"
}

test "a figure that's longer than the spring is finished in stages" {
  tab = open_paused()
  tab.store(:local, "nest", json.encode(Nest()).replace(`"spring":5700`, `"spring":100`))
  tab.click("Run until the spring gives out")
  expect tick_of(tab) == 400 and tab.is_disabled("Finish the figure")
  tab.click("Wind Filigree")
  tab.click("Finish the figure")
  expect tick_of(tab) == 418
}

test "the notes say why Rover never flourishes" {
  tab = open_paused()
  tab.click("Rover")
  expect text_of(tab, ".flourish h3") == "Next flourish Never"
  expect tab.has_text(css(".flourish p"), "Wheels of 8 and 22 teeth both divide by 2.")
  expect tab.has_text(css(".flourish p"), "The rubies are on teeth 2 and 5,")
  expect tab.count(css(".star")) == 0
}

test "a beetle is retired only once that's confirmed, and the last pair stays" {
  tab = open_paused()
  tab.click("Retire Filigree")
  tab.press("escape")
  expect tab.count(css(".compartment")) == 5
  for name in ["Filigree", "Tock", "Bramble"] {
    tab.click("Retire {name}")
    tab.click(role(:button, "Retire"))
  }

  expect tab.texts(css(".compartment .name")) == ["Rover", "Dozy"]
  expect tab.is_disabled("Retire Rover")
}
