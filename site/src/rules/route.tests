import ./helpers { gait_of, wheel_of }

test "three steps and a right angle make a square" {
  route = Route(gait_of(wheel_of(6, [1]), wheel_of(18, [18]), 3))
  expect route.cycle() == 72 and route.comes_home()
  expect route.pose_at(18) == Pose { spot: Spot { y: -6 }, heading: 3 }
  expect route.pose_at(36) == Pose { spot: Spot { x: 6, y: -6 }, heading: 6 }
  expect route.pose_at(72_000_000_000_036) == route.pose_at(36)
}

test "a beetle turns before it steps, when both come on one tick" {
  route = Route(gait_of(wheel_of(6, [2]), wheel_of(6, [-2]), 3))
  expect route.pose_at(1) == Pose {}
  expect route.pose_at(2) == Pose { spot: Spot { x: -2 }, heading: 9 }
}

test "turns that cancel out make a wanderer" {
  route = Route(gait_of(wheel_of(6, [1]), wheel_of(12, [3, -9]), 3))
  expect route.cycle() == 12 and not route.comes_home()
  expect route.pose_at(12_000).spot == Spot { x: 2000, y: -2000 }
}

test "a route matches a turtle that's steered by sines and cosines" (gait: Gait) {
  route = Route(gait)
  var x = 0.0, y = 0.0, degrees = 0
  for tick in 1..=600 {
    for peg in gait.steering.pegs {
      if (tick - peg.tooth) % gait.steering.teeth == 0 {
        degrees += 30 * gait.swivel * (if peg.side == :left { -1 } else { 1 })
      }
    }

    if gait.legs.pegs.any(peg => (tick - peg.tooth) % gait.legs.teeth == 0) {
      x += (F64(degrees) * 3.141592653589793 / 180.0).sin()
      y -= (F64(degrees) * 3.141592653589793 / 180.0).cos()
    }

    pose = route.pose_at(tick)
    point = pose.spot.point()
    expect pose.heading * 30 == degrees.floor_mod(360)
    expect (point.x - x).hypot(point.y - y) < 0.000001
  }
}
