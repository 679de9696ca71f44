// A press and a release in a compartment pick its beetle. These need Chromium, which gives no click
// if what was pressed has gone by the release.
import test_tabs { css, wait }
import ./rules/helpers { tock }
import ./rules/motor { Motor }
import ./tab_helpers { click_all, open_paused, store_founders, text_of }

with test_tabs

test "a press on a flourish's glow picks the beetle, though the glow has gone by the release" {
  set_time_limit(120s)
  tab = open_paused()
  tab.set_frame_rate(8)
  click_all(tab, ["Skip to it", "Tock", "Play"])
  filigree = ".compartment[aria-label=Filigree]"
  (room, glow) = (tab.bounding_box(css(filigree)), tab.bounding_box(css("{filigree} .halo circle")))
  tab.point_at(
    css(filigree),
    glow.x - room.x + glow.width * 0.1,
    glow.y - room.y + glow.height / 2.0,
  )
  tab.pointer_down()
  wait(2s)
  expect tab.count(css("{filigree} .halo")) == 0
  tab.pointer_up()
  expect text_of(tab, ".notes h2") == "Filigree"
}

test "a press anywhere in a compartment picks its beetle, in any room, whatever it does meanwhile" {
  set_time_limit(240s)
  (tab, room) = (open_paused(), each("Bench", "Hatchery", "Cabinet"))
  compartment = ".compartment[aria-label=Tock]"
  size = tab.bounding_box(css(compartment))
  for across in [0.1, 0.35, 0.5, 0.85] {
    for down in [0.1, 0.3, 0.55, 0.9] {
      click_all(tab, [room, "Rover", "Dozy"])
      if room == "Cabinet" { tab.click(room) }

      // It has run down in mid-flourish, and by the release it has no glow, wings or label.
      store_founders(tab, tock, Motor { ticks: 37, spring: 0 })
      expect tab.count(css("{compartment} :is(.halo, .wing, .need)")) == 4
      tab.point_at(css(compartment), across * size.width, down * size.height)
      tab.pointer_down()
      store_founders(tab, tock, Motor { ticks: 55 })
      expect tab.count(css("{compartment} :is(.halo, .wing, .need)")) == 0
      expect tab.attribute(css(compartment), "aria-pressed") == "false"
      tab.pointer_up()
      expect tab.attribute(css(compartment), "aria-pressed") == "true"
    }
  }
}

test "any other button takes a click too, though its icon is changed during the press" {
  tab = open_paused()
  (button, icon) = (tab.bounding_box("Play"), tab.bounding_box(css(".play svg")))
  tab.point_at("Play", icon.x - button.x + icon.width / 2.0, button.height / 2.0)
  tab.pointer_down()
  tab.press("p")
  expect tab.is_visible("Pause")
  tab.pointer_up()
  expect tab.is_visible("Play")
}
