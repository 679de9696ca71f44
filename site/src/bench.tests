import test_tabs { BrowserTab, css, wait }
import ./rules/beetle { Design }
import ./rules/helpers { many_pegged, wheel_of }
import ./rules/stray { stray_design }
import ./rules/train
import ./svg_helpers { attribute_of }
import ./tab_helpers { open_paused, store_probes, text_of, tick_of, tick_times }

with test_tabs

test "Tock is drawn on its square, with as much ink as it has walked" {
  tab = open_paused()
  tab.click("Tock")
  expect tab.attribute(css(".tracing svg.paper"), "aria-label") == "Tock's path: Square"

  // By tick 30 it has taken ten paces: six up the page, and then four to the right.
  expect tab.attribute(css(".tracing .ink"), "stroke-dasharray") == "10.00 25"
  expect tab.attribute(css(".tracing .walker"), "transform")
    == "translate(636.7 90.0) rotate(90) scale(0.115)"
  tick_times(tab, 7)
  expect tab.attribute(css(".tracing .walker"), "transform")
    == "translate(910.0 226.7) rotate(180) scale(0.115)"
}

test "each compartment of the tray has its own beetle's path" {
  tab = open_paused()
  inks = ["Filigree", "Tock"].map(name => {
    tab.attribute(css(".compartment[aria-label={name}] .ink"), "stroke-dasharray") else ""
  })

  expect inks == ["60.00 85", "10.00 25"]
}

test "each flourish leaves a star, and the next is marked ahead" {
  tab = open_paused()
  tab.click("Tock")

  // Tock flourishes on ticks 13 and 37, which are its 5th and 13th paces.
  expect tab.count(css(".star")) == 2
  expect tab.attribute(css(".star:not(.foretold)"), "transform") == "translate(90.0 226.7)"
  expect tab.attribute(css(".star.foretold"), "transform") == "translate(910.0 226.7)"
  tick_times(tab, 7)
  expect tab.count(css(".star")) == 3
}

test "the beetle makes its flourish on the star that foretold it" {
  tab = open_paused()
  store_probes(tab, many_pegged(), 0)
  for _ in 0..2 {
    foretold = attribute_of(tab, ".star.foretold", "transform")
    tab.click("Skip to it")
    expect attribute_of(tab, ".tracing .walker", "transform").starts_with(foretold)
    expect tab.count(css(".star:not(.foretold)[transform='{foretold}']")) == 1
  }
}

test "winding and oiling fill the gauges, and don't move the beetle" {
  tab = open_paused()
  tick_times(tab, 3)
  expect text_of(tab, ".condition") == "Good for 5,697 more ticks."
  expect tab.attribute(css(".gauge.spring"), "aria-valuenow") == "5697"
  tab.click("Wind Filigree")
  expect text_of(tab, ".condition") == "Good for 6,000 more ticks."
  expect tab.attribute(css(".gauge.oil"), "aria-valuenow") == "10997"
  tab.click("Oil all")
  expect tab.attribute(css(".gauge.oil"), "aria-valuenow") == "12000"
  expect tick_of(tab) == 303
}

test "Dozy has run down, and walks on once it's wound" {
  tab = open_paused()
  tab.click("Dozy")
  tick_times(tab, 2)
  expect tick_of(tab) == 200 and tab.texts(css(".need")) == ["Run down"]

  tab.click("Wind Dozy")
  tick_times(tab, 2)
  expect tick_of(tab) == 202 and tab.texts(css(".need")) == ["Dry"]
  expect text_of(tab, ".condition")
    == "Dry gears take double the spring. Good for 2,998 more ticks."

  tab.click("Oil Dozy")
  expect tab.count(css(".need")) == 0
  expect text_of(tab, ".condition") == "Good for 5,996 more ticks."
}

test "left alone, every beetle runs down on the tick that its spring allowed" {
  tab = open_paused()
  tab.set_frame_rate(4)
  tab.type("Speed", "Whirring")
  tab.click("Play")
  wait(40s)
  expect tick_of(tab) == 6000 and tab.count(css(".need", text: "Run down")) == 5
}

test "the beetle under the glass blinks and opens its wings on its pegs' ticks" {
  tab = open_paused()
  (shut_eyes, wings) =
    (css(".under-glass .eye[transform='scale(1 0.10)']"), css(".under-glass .wing"))
  var blinks = List<Int>(), wings_out = List<Int>()
  for tick in 301..=322 {
    tick_times(tab, 1)
    if tab.count(shut_eyes) == 2 { blinks.push(tick) }
    if tab.count(wings) == 2 { wings_out.push(tick) }
  }

  // The wings open on tick 316, and take three more to fold.
  expect blinks == [308, 311] and wings_out == [316, 317, 318, 319]
}

test "a beetle that flourishes every 10 ticks still folds its wings, and opens them by each peg" {
  tab = open_paused()
  wheels = [wheel_of(10, [2, 8]), wheel_of(18, [18]), wheel_of(12, [6]), wheel_of(10, [2, 8])]
  fitted = train.fit(:scarab, wheels) else panic("these fit")
  store_probes(tab, Design { train: fitted, swivel: 3, hue: 0 }, 100)
  var openings = List<Int>()
  for tick in 101..=120 {
    was_folded = tab.count(css(".under-glass .wing")) == 0
    tick_times(tab, 1)
    if was_folded and tab.count(css(".under-glass .wing")) == 2 { openings.push(tick) }
  }

  expect openings == [102, 108, 112, 118]
}

// How far the wing cases have swung out, in degrees.
fn wing_spread(tab: BrowserTab) -> F64 {
  transform = attribute_of(tab, ".under-glass .wing-case[transform^='scale(1 1)']", "transform")
  (degrees, _) = transform.replace("scale(1 1) rotate(", "").cut(' ')
  (degrees.to_float() else panic("it isn't a rotation")).abs()
}

test "wings open from shut on each peg's tick and on no other, even just after a flourish" {
  set_time_limit(120s)
  tab = open_paused()
  for design in [many_pegged()] + List.filled_by(16, seed => stray_design(seed)) {
    wings = design.train.wheel(:wings)
    start = (design.next_flourish(0) else 1) - 1
    store_probes(tab, design, start)
    for tick in start + 1..=start + wings.teeth + 1 {
      before = wing_spread(tab)
      tick_times(tab, 1)
      if not wings.trips_at(tick) {
        expect wing_spread(tab) < before or wing_spread(tab) == 0.0
        continue
      }

      // Pegs on neighboring teeth leave no time to fold.
      expect before == 0.0 or wings.trips_at(tick - 1)
      expect wing_spread(tab).round() == if design.flourishes_at(tick) { 38.0 } else { 23.0 }
    }

    // Until they're saved, these ticks would be added to the next beetle's.
    wait(1s)
  }
}

test "legs, eyes and wings still follow their own wheels after half a trillion ticks" {
  // Wheels of 6, 9, 7 and 8 teeth all start over every 504 ticks.
  tab = open_paused()
  store_probes(tab, many_pegged(), 504 * 999_999_937)
  leg = ".under-glass .beetle > g[transform='scale(1 1)'] > .leg:first-child"
  var steps = List<Int>(), blinks = List<Int>(), flaps = List<Int>()
  for tick in 1..=21 {
    before = attribute_of(tab, leg, "transform")
    tick_times(tab, 1)
    if attribute_of(tab, leg, "transform") != before { steps.push(tick) }
    if tab.count(css(".under-glass .eye[transform='scale(1 0.10)']")) == 2 { blinks.push(tick) }
    if tab.count(css(".under-glass .wing-case[transform*='rotate(-22.8']")) == 2 {
      flaps.push(tick)
    }
  }

  expect steps == [1, 4, 5, 7, 10, 11, 13, 16, 17, 19]
  expect blinks == [7, 14, 21] and flaps == [3, 6, 8, 11, 14, 16, 19]
}

test "a beetle that has run down shuts its eyes until it's wound" {
  (tab, shut_eyes) = (open_paused(), css(".under-glass .eye[transform='scale(1 0.10)']"))
  tab.click("Dozy")
  expect tab.count(shut_eyes) == 2
  tab.click("Wind Dozy")
  expect tab.count(shut_eyes) == 0
}

test "each wheel shows its count of teeth through the glass" {
  expect open_paused().texts(css(".wheel text")) == ["10", "14", "19", "23"]
}

test "levers trip on the ticks that their pegs say" {
  tab = open_paused()

  // 302 is 2 past a multiple of 10, and 308 is 8 past one, 22 times 14, and 4 past 16 times 19.
  tick_times(tab, 2)
  expect tab.texts(css(".tripped text")) == ["10"]
  tick_times(tab, 1)
  expect tab.count(css(".tripped")) == 0
  tick_times(tab, 5)
  expect tab.texts(css(".tripped text")) == ["10", "14", "19"]
}

test "the gears under the glass turn by one tooth a tick, each against the last" {
  tab = open_paused()
  before = angles(tab)
  tick_times(tab, 1)
  after = angles(tab)
  turned = List.filled_by(4, at => (after[at] - before[at]).to_fixed(2))
  expect turned == ["-36.00", "25.71", "-18.95", "15.65"]
}

fn angles(tab: BrowserTab) -> List<F64> {
  ["step", "turn", "blink", "wings"].map(job => {
    transform = tab.attribute(css(".wheel.job-{job} .turning"), "transform") else ""
    transform.replace("rotate(", "").replace(")", "").to_float() else panic("it isn't a rotation")
  })
}
