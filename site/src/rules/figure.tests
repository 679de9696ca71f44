import math
import ./helpers { gait_of, wheel_of }
import ./route { Gait, Swivel }

fn figure(legs: (Int, List<Int>), steering: (Int, List<Int>), swivel: Swivel) -> Figure {
  figure_of(Route(gait_of(wheel_of(legs.0, legs.1), wheel_of(steering.0, steering.1), swivel)))
}

test "equal sides make a polygon, whichever way the beetle turns" {
  peg = each(18, -18)
  shapes = List.filled_by(5, at => figure((6, [1]), (18, [peg]), at + 1).shape)
  expect shapes == [:ring, :hexagon, :square, :triangle, :star]
}

test "a square is finished by its last pace" {
  expect figure((6, [1]), (18, [18]), 3) == Figure { shape: :square, paces: 12, ticks: 67 }
}

test "a square is still a square if one turn of the wheel makes all four corners" {
  expect figure((6, [1]), (24, [6, 12, 18, 24]), 3)
    == Figure { shape: :square, paces: 4, ticks: 19 }
}

test "two right angles between paces make a shuttle" {
  expect figure((6, [1]), (18, [16, 17]), 3) == Figure { shape: :shuttle, paces: 6, ticks: 31 }
}

test "sides of one pace and two make an oblong, which isn't a square" {
  expect figure((6, [1]), (18, [6, 18]), 3) == Figure { shape: :knot, paces: 6, ticks: 31 }
}

test "sides of one, two and three paces are named by how often they repeat" {
  shapes = [1, 3, 4].map(swivel => figure((6, [1, 4]), (18, [3, 9, 18]), Swivel(swivel)).shape)
  expect shapes == [:pinwheel, :pinwheel, :ribbon]
  others = [1, 2, 4].map(swivel => figure((6, [1, 4]), (18, [3, -9, 18]), Swivel(swivel)).shape)
  expect others == [:rose, :snowflake, :trefoil]
}

test "a finished figure has brought the beetle home, and it draws nothing new" (gait: Gait) {
  route = Route(gait)
  found = figure_of(route)
  expect gait.legs.trips_by(found.ticks) == found.paces
  expect (route.pose_at(found.ticks).spot == spot.home) == (found.shape != :ribbon)
  if found.shape == :ribbon { return }

  spots = paces_of(route).map(pace => route.pose_at(pace.tick).spot)
  for at, visited in spots { expect visited == spots[at % found.paces] }
}

// A turtle's paces, for as long as any gait could need to start over.
fn turtle_paces(gait: Gait) -> List<Pace> {
  var paces = List<Pace>(), hour = 0
  for tick in 1..=12 * gait.legs.teeth * gait.steering.teeth {
    for peg in gait.steering.pegs {
      if (tick - peg.tooth) % gait.steering.teeth != 0 { continue }
      hour += if peg.side == :left { -gait.swivel } else { gait.swivel }
    }

    if gait.legs.pegs.any(peg => (tick - peg.tooth) % gait.legs.teeth == 0) {
      paces.push(Pace { tick, heading: hour.floor_mod(12) })
    }
  }

  paces
}

// Whether the walk from this pace on is the walk from the start, turned by these hours.
fn is_turned_copy(hours: [Int], from: Int, turn: Int) -> Bool {
  for at, hour in hours {
    if hours[(at + from) % hours.size] != (hour + turn) % 12 { return false }
  }

  true
}

// This names a figure by its corners and symmetries, as someone who saw it on paper would.
fn seen_figure(gait: Gait) -> Figure {
  paces = turtle_paces(gait)
  all_hours = paces.map(pace => Int(pace.heading))
  var length = 1
  while not is_turned_copy(all_hours, length, 0) { length += 1 }

  hours = all_hours[..length]
  var x = 0.0, y = 0.0, folds = 0, corners = List<Int>()
  for at, hour in hours {
    x += (F64(hour) * math.pi / 6.0).sin()
    y += (F64(hour) * math.pi / 6.0).cos()
    if is_turned_copy(hours, at, (hour - hours[0]).floor_mod(12)) { folds += 1 }
    next = hours[(at + 1) % length]
    if next != hour { corners.push((next - hour).floor_mod(12)) }
  }

  shape = if x.hypot(y) > 0.000001 { Shape.ribbon } else { closed_shape(folds, corners) }
  Figure { shape, paces: length, ticks: paces[length - 1].tick }
}

fn closed_shape(folds: Int, corners: [Int]) -> Shape {
  is_regular = corners.size == folds
  match folds {
    2 if is_regular => :shuttle
    1 | 2 => :knot
    3 => if is_regular { :triangle } else { :trefoil }
    4 => if is_regular { :square } else { :pinwheel }
    6 => if is_regular { :hexagon } else { :snowflake }
    12 if is_regular => if corners[0] is 1 | 11 { :ring } else { :star }
    12 => :rose
    else => panic("a figure on a clock face can't have {folds} folds")
  }
}

test "a figure's name and length are those of a turtle's drawing" (gait: Gait) {
  expect figure_of(Route(gait)) == seen_figure(gait)
}

test "every shape is named as a turtle's drawing would be, on small wheels" {
  var shapes = Set<Shape>()
  for legs in [
    wheel_of(6, [1]),
    wheel_of(6, [3, 6]),
    wheel_of(7, [1]),
    wheel_of(8, [1, 2]),
    wheel_of(9, [1]),
  ] {
    for second in -12..=12 {
      steering = wheel.cut(12, if second == 0 { [5][..] } else { [5, second][..] }) else continue
      for swivel in 1..=5 {
        gait = gait_of(legs, steering, swivel)
        found = figure_of(Route(gait))
        expect found == seen_figure(gait)
        shapes.add(found.shape)
      }
    }
  }

  expect Shape.all.filter(shape => not shapes.has(shape)) == []
}
