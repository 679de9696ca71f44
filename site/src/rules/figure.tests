import ./helpers { gait_of, wheel_of }
import ./route { Gait, Swivel }

fn figure(legs: (Int, List<Int>), steering: (Int, List<Int>), swivel: Swivel) -> Figure {
  figure_of(Route(gait_of(wheel_of(legs.0, legs.1), wheel_of(steering.0, steering.1), swivel)))
}

test "equal sides make a polygon, whichever way the beetle turns" {
  peg = each(18, -18)
  shapes = List.filled_by(5, at => figure((6, [1]), (18, [peg]), at + 1).shape)
  expect shapes == [:ring, :hexagon, :square, :triangle, :star]
}

test "a square is finished by its last pace" {
  expect figure((6, [1]), (18, [18]), 3) == Figure { shape: :square, paces: 12, ticks: 67 }
}

test "a square is still a square if one turn of the wheel makes all four corners" {
  expect figure((6, [1]), (24, [6, 12, 18, 24]), 3)
    == Figure { shape: :square, paces: 4, ticks: 19 }
}

test "two right angles between paces make a shuttle" {
  expect figure((6, [1]), (18, [16, 17]), 3) == Figure { shape: :shuttle, paces: 6, ticks: 31 }
}

test "sides of one pace and two make an oblong, which isn't a square" {
  expect figure((6, [1]), (18, [6, 18]), 3) == Figure { shape: :knot, paces: 6, ticks: 31 }
}

test "sides of one, two and three paces are named by how often they repeat" {
  shapes = [1, 3, 4].map(swivel => figure((6, [1, 4]), (18, [3, 9, 18]), Swivel(swivel)).shape)
  expect shapes == [:pinwheel, :pinwheel, :ribbon]
  others = [1, 2, 4].map(swivel => figure((6, [1, 4]), (18, [3, -9, 18]), Swivel(swivel)).shape)
  expect others == [:rose, :snowflake, :trefoil]
}

test "a finished figure has brought the beetle home, and it draws nothing new" (gait: Gait) {
  route = Route(gait)
  found = figure_of(route)
  expect gait.legs.trips_by(found.ticks) == found.paces
  expect (route.pose_at(found.ticks).spot == spot.home) == (found.shape != :ribbon)
  if found.shape == :ribbon { return }

  spots = paces_of(route).map(pace => route.pose_at(pace.tick).spot)
  for at, visited in spots { expect visited == spots[at % found.paces] }
}
