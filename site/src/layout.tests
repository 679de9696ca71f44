// What has to be in sight is, on the screens that the tinkerer uses. These all run in Chromium.
import test_tabs { BoundingBox, css, wait }
import ./hatchery_helpers { aim_at, open_hatchery, pairs }
import ./rules/helpers { bramble, filigree, tock }
import ./tab_helpers { click_all, open_paused, stated_flourish, store_probes }

with test_tabs

fn is_within(inner: BoundingBox, outer: BoundingBox) -> Bool {
  outer.x <= inner.x
    and outer.y <= inner.y
    and inner.x + inner.width <= outer.x + outer.width
    and inner.y + inner.height <= outer.y + outer.height
}

test "a flourish's wings are all inside the glass's panel, whatever the shell" {
  set_time_limit(120s)
  (tab, design) = (open_paused(), each(filigree, tock, bramble).design)
  store_probes(tab, design, design.next_flourish(0) else panic("these three flourish"))
  for (width, height) in [(1440, 900), (1280, 640), (1920, 1080), (390, 800)] {
    tab.resize(width, height)
    panel = tab.bounding_box(css(".under-glass"))
    wings = tab.bounding_boxes(css(".under-glass :is(.wing, .wing-case)"))
    expect wings.size == 4 and wings.all(wing => is_within(wing, panel))
  }
}

test "on a short screen, Hatch is in sight, and doesn't hide the part that the keyboard is on" {
  set_time_limit(120s)
  tab = open_paused()
  tab.resize(1280, 640)
  if each(false, true) { _ = open_paused() }
  tab.click("Hatchery")
  window = BoundingBox { x: 0.0, y: 0.0, width: 1280.0, height: 640.0 }
  expect is_within(tab.bounding_box("Hatch a clutch"), window)
  for row in ["Step", "Turn", "Blink", "Wings", "Swivel", "Shell"] {
    tab.press_in("{row}: by chance", "tab")
    expect not tab.bounding_box(css(":focus")).overlaps(tab.bounding_box(css(".pairing footer")))
    expect is_within(tab.bounding_box("Hatch a clutch"), window)
  }
}

test "the warning of a failed save doesn't cover the one that a change was lost" {
  set_time_limit(120s)
  tab = open_paused()
  tab.set_storage_full(true)
  tab.click("Take in a stray")
  _ = open_paused()
  expect tab.has_text(css("#notices"), "couldn't be saved")
    and tab.has_text(css(".toast"), "A change was lost")
  for width in [320, 390, 800, 1280] {
    tab.resize(width, 800)
    (lost, unsaved) = (tab.bounding_box(css(".toast")), tab.bounding_box(css("#notices p")))
    expect not lost.overlaps(unsaved)
    expect is_within(lost, BoundingBox { x: 0.0, y: 0.0, width: F64(width), height: 800.0 })
  }
}

test "every room fits a phone" {
  tab = open_paused()
  tab.resize(360, 740)
  click_all(tab, ["Hatchery", "Hatch a clutch"])
  for room in ["Bench", "Hatchery", "Cabinet"] {
    tab.click(room)
    expect not tab.overflows_horizontally(css("html"))
  }
}

test "a full nest's pairs and forecast fit a phone" {
  set_time_limit(120s)
  tab = open_hatchery()
  tab.resize(390, 800)
  for _ in 0..5 { tab.click("Take in a stray") }
  aim_at(tab, "Any", "Wallflower")
  tab.click(pairs(tab)[44])
  for part in ["html", ".aim", ".aim ul", ".pairing", ".forecast"] {
    expect not tab.overflows_horizontally(css(part))
  }
}

test "a new clutch is brought into sight, though the forecast is above it" {
  (tab, (width, height)) = (open_hatchery(), each((1440, 900), (1280, 640)))
  tab.resize(width, height)
  tab.click("Hatch a clutch")
  wait(2s)
  window = BoundingBox { x: 0.0, y: 0.0, width: F64(width), height: F64(height) }
  expect tab.bounding_boxes(css(".clutch li")).all(card => is_within(card, window))
  expect is_within(tab.bounding_box("Hatch a clutch"), window)
}

test "the buttons that move a ruby fit the notes, and stay put for one press after another" {
  set_time_limit(120s)
  (tab, (width, height)) = (open_paused(), each((390, 800), (1000, 720), (1440, 900)))
  tab.resize(width, height)
  tab.click("Rover")
  tab.click("Move wings ruby")
  (step, wings) = (tab.bounding_box("Move step ruby"), tab.bounding_box("Move wings ruby"))
  expect [step, wings].all(button => is_within(button, tab.bounding_box(css(".note.flourish"))))
  expect step.y == wings.y and not tab.overflows_horizontally(css("html"))
  for next in [none, some(126), some(170)] {
    tab.click("Move step ruby")
    expect stated_flourish(tab) == next
      and (tab.bounding_box("Move step ruby").y - step.y).abs() < 1.0
  }

  tab.double_click("Move step ruby")
  expect stated_flourish(tab) == 126
}
