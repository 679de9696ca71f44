import test_tabs { becomes_true, css, wait }
import ./rules/beetle { Design }
import ./rules/helpers { filigree, many_pegged }
import ./rules/motor { Motor }
import ./rules/stray { stray_design }
import ./svg_helpers { Dot, attribute_of, corners_in }
import ./tab_helpers {
  open_paused, stated_flourish, store_founders, store_probes, text_of, tick_of, tick_times,
}

with test_tabs

test "the notes give Filigree's path and its next flourish" {
  tab = open_paused()
  expect text_of(tab, ".pedigree") == "Scarab, one of the founders"
  expect text_of(tab, ".path h3") == "Path Snowflake"

  // It takes 2 paces in 10 ticks for 420 ticks, and the last is by the peg on tooth 8.
  expect text_of(tab, ".path p")
    == "The same twist, six times round. It's home after 84 paces, on tick 418."

  // 132 and 362 are both 2 past a multiple of 10, and 17 past a multiple of 23.
  expect text_of(tab, ".flourish h3") == "Next flourish Tick 362"
  expect text_of(tab, ".flourish p")
    == "The rubies line up every 230 ticks. They've met once so far."
  expect text_of(tab, ".countdown") == "62 ticks to go"
}

test "a stray goes on the bench, and its notes say where it came from" {
  tab = open_paused()
  tab.click("Take in a stray")
  expect text_of(tab, ".notes h2") == tab.texts(css(".compartment .name"))[5]
  expect text_of(tab, ".pedigree").ends_with("taken in as a stray")
}

test "the flourish comes on the stated tick, and not before" {
  tab = open_paused()
  for _ in 0..61 {
    tick_times(tab, 1)
    expect tab.count(css(".under-glass .halo")) == 0
  }

  expect text_of(tab, ".countdown") == "1 tick to go"
  tick_times(tab, 1)
  expect tick_of(tab) == 362 and tab.count(css(".under-glass .halo")) == 1
  expect text_of(tab, ".fanfare") == "Flourish on tick 362"
  expect text_of(tab, ".flourish h3") == "Next flourish Tick 592"
}

test "skipping stops the clock on the flourish, and moves no other beetle" {
  tab = open_paused()
  tab.click("Play")
  tab.click("Skip to it")
  tab.click("Skip to it")
  expect tick_of(tab) == 592 and tab.is_visible("Play")
  expect text_of(tab, ".fanfare") == "Flourish on tick 592"
  expect text_of(tab, ".flourish p").ends_with("They've met 3 times so far.")
  expect text_of(tab, ".condition") == "Good for 5,408 more ticks."
  tab.click("Tock")
  expect tick_of(tab) == 30
}

test "a beetle can't skip further than its spring will take it" {
  tab = open_paused()
  tab.click("Dozy")
  expect tab.is_disabled("Skip to it") and tab.is_disabled("Finish the figure")
  expect text_of(tab, ".countdown") == "Needs winding first"
  tab.click("Wind all")
  expect tab.is_enabled("Skip to it") and tab.is_enabled("Finish the figure")
}

test "finishing the figure inks all of it" {
  tab = open_paused()
  tab.click("Finish the figure")
  expect tick_of(tab) == 418 and tab.is_disabled("Finished")
  expect tab.attribute(css(".tracing .ink"), "stroke-dasharray") == "84.00 85"
}

test "a stray is drawn at home after the stated paces, on the stated tick" {
  tab = open_paused()
  var figures = 0
  for seed in 0..30 {
    store_probes(tab, stray_design(seed), 0)
    line = corners_in(attribute_of(tab, ".tracing .ink", "d"))
    if text_of(tab, ".path h3") == "Path Ribbon" {
      expect not line[0].is_at(line[line.size - 1]) and not tab.is_visible("Finish the figure")
      continue
    }

    tab.click("Finish the figure")
    paces = text_of(tab, ".score .job-step .total").replace("×", "")
    expect text_of(tab, ".path p")
      .ends_with("It's home after {paces} paces, on tick {text_of(tab, ".counter b")}.")
    expect attribute_of(tab, ".tracing .ink", "stroke-dasharray")
      == "{line.size - 1}.00 {line.size}"
    walker = Dot { x: 0.0, y: 0.0 }.under(attribute_of(tab, ".tracing .walker", "transform"))
    expect walker.is_at(line[0]) and walker.is_at(line[line.size - 1])
    figures += 1
  }

  expect 20 <= figures < 30
}

test "a ribbon's repeat is given in paces" {
  tab = open_paused()
  tab.click("Rover")

  // Its turns cancel out in 20 ticks, and its 3 paces take 8, so both start over after 40.
  expect text_of(tab, ".path p").ends_with("Each repeat is 15 paces.")
}

test "a flourish can be skipped to on the spring's very last tick, and not one later" {
  tab = open_paused()
  store_founders(tab, filigree, Motor { ..filigree.motor, spring: 61 })
  expect tab.is_disabled("Skip to it")
  store_founders(tab, filigree, Motor { ..filigree.motor, spring: 62 })
  tab.click("Skip to it")
  expect tick_of(tab) == 362 and text_of(tab, ".fanfare") == "Flourish on tick 362"
}

test "a prediction still holds after the beetle has run down, been wound and run dry" {
  set_time_limit(120s)
  tab = open_paused()
  store_founders(tab, filigree, Motor { ..filigree.motor, spring: 20, oil: 30 })
  tab.click("Play")
  wait(5s)
  expect tick_of(tab) == 320 and stated_flourish(tab) == 362
  tab.click("Wind Filigree")
  expect becomes_true(10s, () => tab.count(css(".fanfare")) == 1)
  expect tick_of(tab) == 362 and text_of(tab, ".fanfare") == "Flourish on tick 362"
}

test "a figure that's longer than the spring is finished in stages" {
  tab = open_paused()
  store_founders(tab, filigree, Motor { ..filigree.motor, spring: 100 })
  tab.click("Run until the spring gives out")
  expect tick_of(tab) == 400 and tab.is_disabled("Finish the figure")
  tab.click("Wind Filigree")
  tab.click("Finish the figure")
  expect tick_of(tab) == 418
}

test "the notes say why Rover never flourishes" {
  tab = open_paused()
  tab.click("Rover")
  expect text_of(tab, ".flourish h3") == "Next flourish Never"
  expect tab.has_text(css(".flourish p"), "Wheels of 8 and 22 teeth both divide by 2.")
  expect tab.has_text(css(".flourish p"), "The rubies are on teeth 2 and 5,")
  expect tab.count(css(".star")) == 0
}

test "at Whirring the glass names Filigree's latest flourish, and none for Rover" {
  tab = open_paused()
  tab.set_frame_rate(20)
  tab.type("Speed", "Whirring")
  tab.click("Play")
  while tick_of(tab) < 940 {
    tick = tick_of(tab)
    latest = [132, 362, 592, 822].last_where(flourish => flourish <= tick) else panic("132 is past")
    expect text_of(tab, ".fanfare") == "Flourish on tick {latest}"
    wait(50ms)
  }

  tab.click("Rover")
  expect tab.count(css(".fanfare")) == 0
}

// It looks back a tick at a time, and so doesn't lean on the rhythm that the page uses.
fn last_flourish(design: Design, tick: Int) -> Int? {
  for earlier in reverse 0..=tick {
    if design.flourishes_at(earlier) { return earlier }
  }

  none
}

test "any beetle's latest flourish is named: steadily at Whirring, and otherwise while it glows" {
  set_time_limit(120s)
  (tab, speed) = (open_paused(), each("Slow", "Steady", "Brisk", "Whirring"))
  tab.set_frame_rate(8)
  tab.type("Speed", speed)
  for design in [many_pegged()] + List.filled_by(6, seed => stray_design(seed)) {
    store_probes(tab, design, max((design.next_flourish(0) else 0) - 4, 0))
    for is_running in [true, false] {
      tab.click(if is_running { "Play" } else { "Pause" })
      for _ in 0..if is_running { 24 } else { 1 } {
        (tick, said) = (tick_of(tab), text_of(tab, ".fanfare"))
        is_glowing = tab.count(css(".under-glass .halo")) > 0
        is_whirring = is_running and speed == "Whirring"
        expect not (is_whirring and is_glowing)
        if last_flourish(design, tick) is some(last) and (is_whirring or is_glowing) {
          expect said == "Flourish on tick {last.with_commas()}"
        } else {
          expect said == ""
        }

        wait(125ms)
      }
    }
  }
}
