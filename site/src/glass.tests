// The fit and the meetings are proved for the numbers. These take a ruler to what the glass back
// draws from them.
import test_tabs { BrowserTab, css }
import ./rules/beetle { Design }
import ./rules/founders { founders }
import ./rules/helpers { bramble, filigree, many_pegged, tock }
import ./rules/stray { stray_design }
import ./svg_helpers { Dot, attribute_of, corners_in, number_of }
import ./tab_helpers {
  click_all, open_paused, saved_nest, stated_flourish, store_probes, tick_of, tick_times,
}

with test_tabs

const jobs = ["step", "turn", "blink", "wings"]
const origin = Dot { x: 0.0, y: 0.0 }

// `tip` and `root` are how far the outline is from the axle, at most and at least.
data DrawnGear { axle: Dot, outline: List<Dot>, tip: F64, root: F64 }

fn drawn_gear(path: Str, transform: Str) -> DrawnGear {
  axle = origin.under(transform)
  outline = corners_in(path).map(corner => corner.under(transform))
  var tip = 0.0, root = 1000.0
  for corner in outline {
    tip = max(tip, corner.distance_to(axle))
    root = min(root, corner.distance_to(axle))
  }

  DrawnGear { axle, outline, tip, root }
}

fn turning_of(tab: BrowserTab, wheel: Str) -> Text {
  attribute_of(tab, wheel, "transform") + attribute_of(tab, "{wheel} > .turning", "transform")
}

// The barrel and then the four wheels, in the glass back that this selector finds.
fn drawn_gears(tab: BrowserTab, glass: Str) -> List<DrawnGear> {
  barrel = drawn_gear(
    attribute_of(tab, "{glass} .barrel", "d"),
    attribute_of(tab, "{glass} .beetle > g:has(> .barrel)", "transform"),
  )

  [barrel] + jobs.map(job => {
    wheel = "{glass} .beetle > .wheel.job-{job}"
    drawn_gear(attribute_of(tab, "{wheel} > .turning > .teeth", "d"), turning_of(tab, wheel))
  })
}

fn DrawnGear.count_teeth(self) -> Int {
  is_high = @outline.map(corner => corner.distance_to(@axle) > @tip - 1.0)
  List
    .filled_by(is_high.size, at => is_high[at] and not is_high[(at + 1) % is_high.size])
    .count(is_end_of_tip => is_end_of_tip)
}

// The floor of the shell is a rectangle with round corners.
data Plate { left: F64, top: F64, right: F64, bottom: F64, corner: F64 }

fn drawn_plate(tab: BrowserTab, glass: Str) -> Plate {
  [x, y, width, height, rx] = ["x", "y", "width", "height", "rx"].map(name => {
    number_of(tab, "{glass} .beetle > .plate", name)
  }) else panic("there are five numbers")

  Plate { left: x, top: y, right: x + width, bottom: y + height, corner: rx }
}

fn Plate.holds(self, dot: Dot, reach: F64) -> Bool {
  nearest = Dot {
    x: dot.x.clamp(@left + @corner, @right - @corner),
    y: dot.y.clamp(@top + @corner, @bottom - @corner),
  }

  dot.distance_to(nearest) + reach <= @corner
}

fn expect_gears_fit(tab: BrowserTab, glass: Str, design: Design) {
  (gears, plate) = (drawn_gears(tab, glass), drawn_plate(tab, glass))
  expect gears.map(gear => gear.count_teeth())
    == [10] + design.train.wheels.map(wheel => Int(wheel.teeth))
  for at, gear in gears {
    expect plate.holds(gear.axle, gear.tip)
    for before, other in gears[..at] {
      apart = gear.axle.distance_to(other.axle)
      if before < at - 1 {
        expect apart > gear.tip + other.tip
        continue
      }

      // The teeth go well into each other's gaps, and neither reach the bottom nor cross.
      expect gear.tip + other.tip - apart > 15.0
      expect gear.tip + other.root < apart and gear.root + other.tip < apart
      expect not gear.outline.any(corner => corner.is_inside(other.outline))
      expect not other.outline.any(corner => corner.is_inside(gear.outline))
    }
  }
}

test "each founder's gears are drawn in mesh, inside its shell" {
  tab = open_paused()
  for founder in founders() {
    tab.click(founder.name)
    expect_gears_fit(tab, ".under-glass", founder.design)
  }
}

test "any stray's gears are drawn in mesh, inside its shell" (seed: u16, tick: u32) {
  set_time_limit(5m)
  (tab, design) = (open_paused(), stray_design(seed))
  store_probes(tab, design, tick)
  expect_gears_fit(tab, ".under-glass", design)
}

test "the stray whose teeth once crossed is drawn in mesh" {
  (tab, design) = (open_paused(), stray_design(49_309))
  store_probes(tab, design, 0)
  expect_gears_fit(tab, ".under-glass", design)
}

test "the parents and their young are drawn in mesh in the hatchery" {
  tab = open_paused()
  click_all(tab, ["Hatchery", "Hatch a clutch"])
  expect_gears_fit(tab, ".mother", filigree.design)
  expect_gears_fit(tab, ".father", tock.design)
  clutch = saved_nest(tab).clutch else panic("it hatched")
  for at, hatchling in clutch.hatchlings {
    expect_gears_fit(tab, ".clutch li:nth-child({at + 1})", hatchling.young.design)
  }
}

fn middle_of(tab: BrowserTab, circle: Str) -> Dot {
  Dot { x: number_of(tab, circle, "cx"), y: number_of(tab, circle, "cy") }
}

fn drawn_lever(tab: BrowserTab, job: Str) -> Dot {
  wheel = ".under-glass .wheel.job-{job}"
  middle_of(tab, "{wheel} .catch").under(attribute_of(tab, wheel, "transform"))
}

// Whether a peg of this kind, such as ".ruby", is drawn at the wheel's lever.
fn is_at_lever(tab: BrowserTab, job: Str, kind: Str) -> Bool {
  wheel = ".under-glass .wheel.job-{job}"
  (turning, lever) = (turning_of(tab, wheel), drawn_lever(tab, job))
  for nth in 1..=tab.count(css("{wheel} .peg")) {
    peg = "{wheel} circle{kind}:nth-of-type({nth})"
    if tab.count(css(peg)) == 1 and middle_of(tab, peg).under(turning).is_at(lever) { return true }
  }

  false
}

fn are_rubies_seen_to_meet(tab: BrowserTab) -> Bool {
  is_at_lever(tab, "step", ".ruby") and is_at_lever(tab, "wings", ".ruby")
}

test "the rubies are seen at their levers on the stated ticks, and on no others" {
  tab = open_paused()
  store_probes(tab, many_pegged(), 0)
  var meetings = List<Int>()
  for tick in 1..=50 {
    stated = stated_flourish(tab)
    tick_times(tab, 1)
    expect are_rubies_seen_to_meet(tab) == (stated == tick)
    if stated == tick { meetings.push(tick) }
  }

  expect meetings == [22, 46]
}

test "a skip shows any stray's rubies at their levers, with the beam between them" (
  seed: u16,
  tick: u32,
) {
  set_time_limit(5m)
  tab = open_paused()
  store_probes(tab, stray_design(seed), tick)
  stated = stated_flourish(tab) else return
  tab.click("Skip to it")
  expect tick_of(tab) == stated and are_rubies_seen_to_meet(tab)
  expect tab.count(css(".under-glass .ruby")) == 2
  [from, to] = corners_in(attribute_of(tab, ".under-glass .beam", "d")) else panic("it's one line")
  expect from.is_at(drawn_lever(tab, "step")) and to.is_at(drawn_lever(tab, "wings"))
}

test "each peg is drawn at its lever on just the ticks that its tooth says" {
  (tab, design, start) = (open_paused(), many_pegged(), each(0, 3_999_999_999_937))
  store_probes(tab, design, start)
  for tick in start + 1..=start + 9 {
    tick_times(tab, 1)
    for at, wheel in design.train.wheels {
      due = wheel.pegs.first_where(peg => (tick - peg.tooth) % wheel.teeth == 0)
      expect is_at_lever(tab, jobs[at], ".peg") == (due is not none)
      expect is_at_lever(tab, jobs[at], ".left") == (due?.side == :left)
      expect tab.count(css(".under-glass .job-{jobs[at]} .tripped")) == Int(due is not none)
    }
  }
}

fn middle_on_screen(tab: BrowserTab, selector: Str) -> Dot {
  box = tab.bounding_box(css(".under-glass {selector}"))
  Dot { x: box.x + box.width / 2.0, y: box.y + box.height / 2.0 }
}

// A real browser lays these two out, so they also see what the styles and the outer groups do.
test "on the screen, each axle is at its seat, under wing cases that cover the shell" {
  (tab, design) = (open_paused(), each(filigree, tock, bramble).design)
  store_probes(tab, design, 0)
  shell = design.train.shell
  [right, left] = tab.bounding_boxes(css(".under-glass .wing-case > .sheen"))
    else panic("there are two wing cases")

  // The wing cases reach 8 past the shell all round.
  scale = right.width / F64(shell.radius + 8)
  expect (right.height / scale - F64(2 * (shell.radius + shell.half_spine + 8))).abs() < 1.0
  middle = Dot { x: left.x + left.width, y: right.y + right.height / 2.0 }
  expect middle_on_screen(tab, ".plate").is_at(middle)
  for at, part in [".drum"] + jobs.map(job => ".job-{job} .cap") {
    seat = design.train.seats[at]
    expect middle_on_screen(tab, part)
      .is_at(Dot { x: middle.x + scale * F64(seat.x), y: middle.y + scale * F64(seat.y) })
  }
}

test "on the screen, each wheel is as wide as its teeth say" {
  tab = open_paused()
  scale = tab.bounding_box(css(".under-glass .drum")).width / 72.0
  for at, teeth in [10, 14, 19, 23] {
    wheel = ".under-glass .job-{jobs[at]}"

    // The browser gives the box around the wheel's own box, which has turned with it.
    across = Dot { x: 1.0, y: 0.0 }.under(attribute_of(tab, "{wheel} .turning", "transform"))
    width = tab.bounding_box(css("{wheel} .teeth")).width / (across.x.abs() + across.y.abs())
    expect F64(5 * teeth + 5) < width / scale / 2.0 < F64(5 * teeth + 10)
  }
}

test "on the screen, Filigree's rubies are at their levers on tick 362" {
  tab = open_paused()
  tab.click("Skip to it")
  expect tick_of(tab) == 362
  for job in ["step", "wings"] {
    expect middle_on_screen(tab, ".job-{job} .ruby")
      .is_at(middle_on_screen(tab, ".job-{job} .catch"))
  }
}
