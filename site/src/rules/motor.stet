// A beetle's spring, its oil, and the count of the ticks that they have paid for.
//
// A tick takes one measure of spring and one of oil. Dry gears drag, so without oil it takes two of
// spring. Neither ever changes what happens on a tick. They only decide whether there's another.
import json { Json }
import ./wheel { Tick }

pub const full_spring = 6000
pub const full_oil = 12_000

pub type Spring = Int where 0 <= it <= full_spring
pub type Oil = Int where 0 <= it <= full_oil

pub data Motor { ticks: Tick = 0, spring: Spring = full_spring, oil: Oil = full_oil }

pub Motor is Json

// The model pays for one tick at a time, and stops at the first that it can't afford.

spec data Gauges { ticks: Int, spring: Int, oil: Int }

spec fn ticked(motor: Motor, wanted: Int) -> Gauges {
  if wanted <= 0 {
    return Gauges { ticks: motor.ticks, spring: motor.spring, oil: motor.oil }
  }

  before = ticked(motor, wanted - 1)
  cost = if before.oil > 0 { 1 } else { 2 }
  if before.spring < cost { return before }
  Gauges { ticks: before.ticks + 1, spring: before.spring - cost, oil: max(before.oil - 1, 0) }
}

proof fn oil_goes_first(motor: Motor, wanted: Int) {
  require wanted >= 0

  spec oiled = min(wanted, min(motor.oil, motor.spring))
  spec dry = min(wanted - oiled, (motor.spring - oiled) / 2)
  claim ticked(motor, wanted) == Gauges {
    ticks: motor.ticks + oiled + dry,
    spring: motor.spring - oiled - 2 * dry,
    oil: motor.oil - oiled,
  }

  if wanted > 0 { oil_goes_first(motor, wanted - 1) }
}

// How many more ticks it can run.
pub fn Motor.range(self) -> Int {
  claim every wanted: Size { ticked(self, wanted).ticks == @ticks + min(wanted, result) } by {
    oil_goes_first(self, wanted)
  }

  if @oil >= @spring { @spring } else { @oil + (@spring - @oil) / 2 }
}

pub fn Motor.is_running(self) -> Bool { @range() > 0 }

// The motor after this many ticks, or where it ran down if that comes first.
pub fn Motor.after(self, wanted: Size) -> Motor {
  claim Gauges { ticks: result.ticks, spring: result.spring, oil: result.oil }
    == ticked(self, wanted)
  claim result.ticks == @ticks + min(wanted, @range())
  claim result.spring <= @spring - (result.ticks - @ticks) and result.oil <= @oil

  proof oil_goes_first(self, wanted)
  ticks = min(wanted, @range())
  oiled = min(ticks, @oil)
  Motor { ticks: @ticks + ticks, spring: @spring - oiled - 2 * (ticks - oiled), oil: @oil - oiled }
}

// So a slow screen, a fast one and a skip ahead all bring a beetle to the very same state.
pub proof fn runs_add_up(motor: Motor, first: u32, second: u32) {
  claim motor.after(first).after(second) == motor.after(Size(first) + second)
}

test "a dry motor uses its spring twice as fast, and then stops" {
  motor = Motor { ticks: 5, spring: 31, oil: 10 }
  expect motor.range() == 20
  expect motor.after(10) == Motor { ticks: 15, spring: 21, oil: 0 }
  expect motor.after(11) == Motor { ticks: 16, spring: 19, oil: 0 }
  expect motor.after(999) == Motor { ticks: 25, spring: 1, oil: 0 }
  expect motor.after(19).is_running() and not motor.after(20).is_running()
}
