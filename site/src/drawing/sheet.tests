import math { pi }
import ../rules/helpers { gait_of, wheel_of }
import ../svg_helpers { Dot, corners_in }

// It steps on ticks 1, 7, 13 and so on, and turns right on every 12th. A side is 600 long.
fn square() -> Sheet { Sheet(gait_of(wheel_of(6, [1]), wheel_of(12, [12]), 3)) }

// It steps up and then right in each 12 ticks, and a sheet holds ten of those stairs.
fn stairs() -> Sheet { Sheet(gait_of(wheel_of(6, [1]), wheel_of(12, [3, -9]), 3)) }

test "a square is drawn once, in the middle of the sheet" {
  expect square().line.replace(".00", "")
    == "M200 800L200 500L200 200L500 200L800 200L800 500L800 800L500 800L200 800"
}

test "the beetle slides and swings through a tick, and the ink keeps up" {
  sheet = square()
  expect sheet.place_at(Instant { tick: 7, progress: 0.5 })
    == Place { x: 200.0, y: 350.0, angle: 0.0 }
  expect sheet.inked_at(Instant { tick: 7, progress: 0.5 }) == 1.5
  expect sheet.place_at(Instant { tick: 12, progress: 0.5 }).angle == 45.0
  expect sheet.place_at(Instant { tick: 48_013 }) == Place { x: 500.0, y: 200.0, angle: 90.0 }
  expect sheet.inked_at(Instant { tick: 48_013 }) == 8.0
}

test "a ribbon starts a fresh sheet when it reaches the edge" {
  sheet = stairs()
  expect sheet.place_at(Instant { tick: 120 }) == Place { x: 910.0, y: 90.0, angle: 0.0 }
  expect sheet.inked_at(Instant { tick: 120 }) == 20.0
  expect sheet.place_at(Instant { tick: 121, progress: 0.5 })
    == Place { x: 90.0, y: 869.0, angle: 0.0 }
  expect sheet.inked_at(Instant { tick: 121, progress: 0.5 }) == 0.5
}

test "stars mark the flourishes that were made on this sheet" {
  rhythm = Rhythm { first: 7, period: 60 }
  expect square().stars_by(rhythm, 6).is_empty()
  expect square().stars_by(rhythm, 67)
    == [Point { x: 200.0, y: 200.0 }, Point { x: 800.0, y: 200.0 }]
  expect stairs().stars_by(rhythm, 130) == [Point { x: 172.0, y: 828.0 }]
  expect stairs().point_ahead(100, 127) is none
  expect stairs().point_ahead(121, 127) == Point { x: 172.0, y: 828.0 }
}

test "the beetle is always on the paper" (gait: Gait, tick: u32) {
  place = Sheet(gait).place_at(Instant { tick, progress: 0.5 })
  expect 89.0 < place.x < 911.0 and 89.0 < place.y < 911.0
}

test "the line is a turtle's walk, and the beetle is at the end of the ink" (gait: Gait) {
  sheet = Sheet(gait)
  line = corners_in(sheet.line)
  var turtle = line[0], degrees = 0, paces = 0, tick = 0
  while paces < line.size - 1 {
    tick += 1
    for peg in gait.steering.pegs {
      if (tick - peg.tooth) % gait.steering.teeth != 0 { continue }
      degrees += 30 * gait.swivel * (if peg.side == :left { -1 } else { 1 })
    }

    if gait.legs.pegs.any(peg => (tick - peg.tooth) % gait.legs.teeth == 0) {
      angle = F64(degrees) * pi / 180.0
      turtle = Dot {
        x: turtle.x + sheet.scale * angle.sin(),
        y: turtle.y - sheet.scale * angle.cos(),
      }

      paces += 1
    }

    place = sheet.place_at(Instant { tick })
    expect turtle.is_at(line[paces]) and turtle.is_at(Dot { x: place.x, y: place.y })
    expect place.angle == F64(degrees.floor_mod(360))
    expect sheet.inked_at(Instant { tick }) == F64(paces)
  }

  expect turtle.is_at(line[0]) == (sheet.figure.shape != :ribbon)
}
