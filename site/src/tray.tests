// A press and a release in a compartment pick its beetle. These need Chromium, which gives no click
// if what was pressed has gone by the release.
import test_tabs { css, wait }
import ./tab_helpers { click_all, open_paused, text_of }

with test_tabs

test "a press on a flourish's glow picks the beetle, though the glow has gone by the release" {
  set_time_limit(120s)
  tab = open_paused()
  tab.set_frame_rate(8)
  click_all(tab, ["Skip to it", "Tock", "Play"])
  filigree = ".compartment[aria-label=Filigree]"
  (room, glow) = (tab.bounding_box(css(filigree)), tab.bounding_box(css("{filigree} .halo circle")))
  tab.point_at(
    css(filigree),
    glow.x - room.x + glow.width * 0.1,
    glow.y - room.y + glow.height / 2.0,
  )
  tab.pointer_down()
  wait(2s)
  expect tab.count(css("{filigree} .halo")) == 0
  tab.pointer_up()
  expect text_of(tab, ".notes h2") == "Filigree"
}
