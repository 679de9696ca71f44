// A beetle is drawn moving only while it makes a tick's moves.
import test_tabs { BrowserTab, becomes_true, css, wait }
import ./hatchery_helpers { young_names }
import ./rules/helpers { dozy }
import ./rules/motor { Motor }
import ./svg_helpers { attribute_of }
import ./tab_helpers { click_all, open_paused, store_founders, tick_of }

with test_tabs

// Plays at Slow until this long after the running beetles have begun a tick.
fn play_into_a_tick(tab: BrowserTab, time: Duration) {
  tab.set_frame_rate(25)
  tab.type("Speed", "Slow")
  tab.click("Play")
  key = ".tray li:nth-child(2) .key"
  at_rest = attribute_of(tab, key, "transform")
  expect becomes_true(1s, () => attribute_of(tab, key, "transform") != at_rest)
  wait(time)
}

// The gears of the beetle on the bench, and its place and heading on the paper and in the tray.
fn pose(tab: BrowserTab) -> List<Text> {
  gears = ["step", "turn", "blink", "wings"].map(job => ".wheel.job-{job} .turning")
  walkers: List<Text> = [".tracing .walker", ".compartment[aria-pressed=true] .walker"]
  (gears + walkers).map(part => attribute_of(tab, part, "transform"))
}

fn expect_still_until_next_tick(tab: BrowserTab, still: [Text]) {
  tick = tick_of(tab)
  for _ in 0..15 {
    if tick_of(tab) != tick { break }
    expect pose(tab) == still
    wait(40ms)
  }

  expect tick_of(tab) == tick + 1
}

test "Dozy stays still when it's wound in mid-tick, and then makes its next move" {
  tab = open_paused()
  tab.click("Dozy")
  play_into_a_tick(tab, 0ms)
  (still, place) = (pose(tab), attribute_of(tab, ".tracing .walker", "transform"))
  expect tick_of(tab) == 200 and place.contains("rotate(210)")
  tab.click(each("Wind Dozy", "Wind all"))
  expect_still_until_next_tick(tab, still)

  // The move is played out, and isn't a jump.
  wait(160ms)
  midway = attribute_of(tab, ".tracing .walker", "transform")
  expect not midway.contains("rotate(210)") and not midway.contains("rotate(240)")
  wait(240ms)
  moved = attribute_of(tab, ".tracing .walker", "transform")
  expect tick_of(tab) == 201 and moved.contains("rotate(240)")
  expect moved.cut(')').0 != place.cut(')').0
}

test "a beetle that has stopped stays still until its next tick, however and whenever it's started" {
  set_time_limit(120s)

  // With 2 of spring it runs down on the very tick that's playing, and with 1 it only wants oil.
  (spring, button) = each((0, "Wind Dozy"), (2, "Wind Dozy"), (1, "Oil Dozy"), (3, "Oil all"))
  tab = open_paused()
  store_founders(tab, dozy, Motor { ticks: 200, spring, oil: 0 })
  tab.click("Dozy")
  play_into_a_tick(tab, each(0ms, 200ms))
  still = pose(tab)
  expect tab.texts(css(".need")) == ["Run down"]
  tab.click(button)
  expect_still_until_next_tick(tab, still)
}

test "a beetle that joins the nest in mid-tick stays still until its first tick" {
  tab = open_paused()
  click_all(tab, ["Hatchery", "Hatch a clutch"])
  young = young_names(tab)[0]
  play_into_a_tick(tab, 0ms)
  if each(false, true) {
    click_all(tab, ["Keep {young}", "Watch {young}"])
  } else {
    click_all(tab, ["Bench", "Take in a stray"])
  }

  expect tick_of(tab) == 0
  expect_still_until_next_tick(tab, pose(tab))
}

test "a beetle that's in mid-move carries on with it when it's wound" {
  tab = open_paused()
  play_into_a_tick(tab, 120ms)
  before = pose(tab)
  tab.click("Wind all")
  expect pose(tab) == before
  wait(80ms)
  expect pose(tab) != before and tick_of(tab) == 301
}
