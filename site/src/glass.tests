// The fit is proved for the numbers. These take a ruler to what the glass back draws from them.
import test_tabs { BrowserTab, css }
import ./rules/beetle { Design }
import ./rules/founders { founders }
import ./rules/stray { stray_design }
import ./svg_helpers { Dot, attribute_of, corners_in, number_of }
import ./tab_helpers { click_all, open_paused, put_on_bench, saved_nest }

with test_tabs

const jobs = ["step", "turn", "blink", "wings"]
const origin = Dot { x: 0.0, y: 0.0 }

// `tip` and `root` are how far the outline is from the axle, at most and at least.
data DrawnGear { axle: Dot, outline: List<Dot>, tip: F64, root: F64 }

fn drawn_gear(path: Str, transform: Str) -> DrawnGear {
  axle = origin.under(transform)
  outline = corners_in(path).map(corner => corner.under(transform))
  var tip = 0.0, root = 1000.0
  for corner in outline {
    tip = max(tip, corner.distance_to(axle))
    root = min(root, corner.distance_to(axle))
  }

  DrawnGear { axle, outline, tip, root }
}

fn turning_of(tab: BrowserTab, wheel: Str) -> Text {
  attribute_of(tab, wheel, "transform") + attribute_of(tab, "{wheel} > .turning", "transform")
}

// The barrel and then the four wheels, in the glass back that this selector finds.
fn drawn_gears(tab: BrowserTab, glass: Str) -> List<DrawnGear> {
  barrel = drawn_gear(
    attribute_of(tab, "{glass} .barrel", "d"),
    attribute_of(tab, "{glass} .beetle > g:has(> .barrel)", "transform"),
  )

  [barrel] + jobs.map(job => {
    wheel = "{glass} .beetle > .wheel.job-{job}"
    drawn_gear(attribute_of(tab, "{wheel} > .turning > .teeth", "d"), turning_of(tab, wheel))
  })
}

fn DrawnGear.count_teeth(self) -> Int {
  is_high = @outline.map(corner => corner.distance_to(@axle) > @tip - 1.0)
  List
    .filled_by(is_high.size, at => is_high[at] and not is_high[(at + 1) % is_high.size])
    .count(is_end_of_tip => is_end_of_tip)
}

// The floor of the shell is a rectangle with round corners.
data Plate { left: F64, top: F64, right: F64, bottom: F64, corner: F64 }

fn drawn_plate(tab: BrowserTab, glass: Str) -> Plate {
  [x, y, width, height, rx] = ["x", "y", "width", "height", "rx"].map(name => {
    number_of(tab, "{glass} .beetle > .plate", name)
  }) else panic("there are five numbers")

  Plate { left: x, top: y, right: x + width, bottom: y + height, corner: rx }
}

fn Plate.holds(self, dot: Dot, reach: F64) -> Bool {
  nearest = Dot {
    x: dot.x.clamp(@left + @corner, @right - @corner),
    y: dot.y.clamp(@top + @corner, @bottom - @corner),
  }

  dot.distance_to(nearest) + reach <= @corner
}

fn expect_gears_fit(tab: BrowserTab, glass: Str, design: Design) {
  (gears, plate) = (drawn_gears(tab, glass), drawn_plate(tab, glass))
  expect gears.map(gear => gear.count_teeth())
    == [10] + design.train.wheels.map(wheel => Int(wheel.teeth))
  for at, gear in gears {
    expect plate.holds(gear.axle, gear.tip)
    for before, other in gears[..at] {
      apart = gear.axle.distance_to(other.axle)
      if before < at - 1 {
        expect apart > gear.tip + other.tip
        continue
      }

      // The teeth go well into each other's gaps, and neither reach the bottom nor cross.
      expect gear.tip + other.tip - apart > 15.0
      expect gear.tip + other.root < apart and gear.root + other.tip < apart
      expect not gear.outline.any(corner => corner.is_inside(other.outline))
      expect not other.outline.any(corner => corner.is_inside(gear.outline))
    }
  }
}

test "each founder's gears are drawn in mesh, inside its shell" {
  tab = open_paused()
  for founder in founders() {
    tab.click(founder.name)
    expect_gears_fit(tab, ".under-glass", founder.design)
  }
}

test "any stray's gears are drawn in mesh, inside its shell" (seed: u16, tick: u32) {
  set_time_limit(120s)
  (tab, design) = (open_paused(), stray_design(seed))
  put_on_bench(tab, design, tick)
  expect_gears_fit(tab, ".under-glass", design)
}

test "the stray whose teeth once crossed is drawn in mesh" {
  (tab, design) = (open_paused(), stray_design(49_309))
  put_on_bench(tab, design, 0)
  expect_gears_fit(tab, ".under-glass", design)
}

test "the parents and their young are drawn in mesh in the hatchery" {
  tab = open_paused()
  click_all(tab, ["Hatchery", "Hatch a clutch"])
  nest = saved_nest(tab)
  expect_gears_fit(tab, ".mother", nest.beetles[0].design)
  expect_gears_fit(tab, ".father", nest.beetles[1].design)
  clutch = nest.clutch else panic("it hatched")
  for at, hatchling in clutch.hatchlings {
    expect_gears_fit(tab, ".clutch li:nth-child({at + 1})", hatchling.young.design)
  }
}
