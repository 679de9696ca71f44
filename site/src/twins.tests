// No two of a clutch walk alike, even if their wheels look different.
import test_tabs { BrowserTab }
import ./hatchery_helpers { aim_at, open_hatchery, pair_up, young_names }
import ./rules/beetle { Beetle, Design }
import ./rules/founders { founders }
import ./rules/helpers { wheel_of }
import ./rules/train
import ./rules/wheel { Wheel }
import ./tab_helpers { click_all, store_nest, text_of }

with test_tabs

fn open_with_stray(name: Str, legs: Wheel) -> BrowserTab {
  wheels: [Wheel; 4] = [legs, wheel_of(7, [-2]), wheel_of(17, [1, 17]), wheel_of(23, [16, -8])]
  design = Design { train: train.fit(:ladybird, wheels) else panic("these fit"), swivel: 5, hue: 0 }
  tab = open_hatchery()
  store_nest(tab, founders() + [Beetle { id: 6, name, design, origin: :stray }])
  tab
}

test "step wheels with the same pegs, listed in another order, give one hatchling" {
  tab = open_with_stray("Fable", wheel_of(7, [6, 4, 1, 5]))
  pair_up(tab, "Bramble", "Fable")
  click_all(tab, ["Turn: Fable's turn wheel", "Swivel: Bramble's 60° turns"])
  aim_at(tab, "Hexagon", "Any")
  tab.click("Hatch a clutch")
  expect text_of(tab, ".open") == "112 mixtures are open" and young_names(tab).size == 1
}

test "step wheels that differ in size or in their pegs' sides, but step together, give one" {
  (legs, open) = each((wheel_of(12, [1, 4, 7, 10]), 100), (wheel_of(6, [1, -4]), 108))
  tab = open_with_stray("Echo", legs)
  pair_up(tab, "Tock", "Echo")
  click_all(tab, ["Turn: Tock's turn wheel", "Swivel: Tock's 90° turns"])
  aim_at(tab, "Square", "Any")
  tab.click("Hatch a clutch")
  expect text_of(tab, ".open") == "{open} mixtures are open" and young_names(tab).size == 1
}

test "young that turn differently between the same paces aren't twins" {
  tab = open_hatchery()
  click_all(tab, ["Wind all", "Oil all"])
  pair_up(tab, "Tock", "Dozy")
  aim_at(tab, "Shuttle", "Any")
  tab.click("Hatch a clutch")
  expect young_names(tab).size == 3
}
