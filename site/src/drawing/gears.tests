import ../rules/founders { founders }
import ../svg_helpers { Dot, corners_in }

// How far round a gear's nearest tooth is from this angle, as a share of the gap between teeth.
fn tooth_offset(gear: Gear, now: Instant, angle: F64) -> F64 {
  teeth = (angle - gear.angle_at(now)) / gear.pitch()
  teeth - teeth.round()
}

test "wherever two gears touch, a tooth is drawn in a gap" (tick: u32, progress: u8) {
  now = Instant { tick, progress: F64(progress) / 255.0 }
  gears = gears_of(founders()[each(0..5)].design.train)
  for at in 1..5 {
    (driver, driven) = (gears[at - 1], gears[at])
    contact =
      F64(driven.seat.y - driver.seat.y).atan2(F64(driven.seat.x - driver.seat.x)) * 180.0 / pi
    both = tooth_offset(driver, now, contact) + tooth_offset(driven, now, contact + 180.0)
    expect (both.abs() - 0.5).abs() < 0.0001
  }
}

fn outline_at(gear: Gear, now: Instant) -> List<Dot> {
  transform = "translate({gear.seat.x} {gear.seat.y}) rotate({gear.angle_at(now)})"
  corners_in(gear.rim()).map(corner => corner.under(transform))
}

// The smallest wheels are the tightest, since their teeth lean the most.
test "teeth never cross as they roll, whatever the two wheels' sizes" {
  (first, second) = (each(6, 7, 10, 28), each(6, 7, 10, 28))
  driver = Gear { seat: Seat { x: 0, y: 0, teeth: first }, lever: -90.0, spin: 1.0 }
  apart = first + second
  driven = driven_by(driver, Seat { x: 3 * apart, y: 4 * apart, teeth: second })
  for step in 0..20 {
    now = Instant { tick: 1, progress: F64(step) / 20.0 }
    (one, other) = (outline_at(driver, now), outline_at(driven, now))
    expect not one.any(corner => corner.is_inside(other))
    expect not other.any(corner => corner.is_inside(one))
  }
}

test "a peg is drawn at its lever on just the ticks that it trips it" {
  train = founders()[each(0..5)].design.train
  for at, wheel in train.wheels {
    gear = gears_of(train)[at + 1]
    for tick in 1..60 {
      is_at_lever = wheel.pegs.any(peg => {
        (resting, lever) = (gear.peg_point(peg.tooth), gear.lever_point())
        angle = resting.y.atan2(resting.x) * 180.0 / pi + gear.angle_at(Instant { tick })
        turned = polar(resting.x.hypot(resting.y), angle)
        (turned.x - lever.x).hypot(turned.y - lever.y) < 0.001
      })

      expect is_at_lever == wheel.trips_at(tick)
    }
  }
}
