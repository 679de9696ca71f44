// Names the figure that a route draws.
import ./route { Gait, Route }
import ./spot { Heading }
import ./trail { are_paces_of, is_home, is_repeated, offset_on, plus }
import ./wheel { Tick, trips_counted }

pub table Shape | title: Str    | summary: Str {
  square        | "Square"      | "Four equal sides, and nothing else."
  triangle      | "Triangle"    | "Three equal sides, and nothing else."
  hexagon       | "Hexagon"     | "Six equal sides, and nothing else."
  ring          | "Ring"        | "Twelve equal sides, all but a circle."
  star          | "Star"        | "Twelve equal strokes, and twelve sharp points."
  shuttle       | "Shuttle"     | "To and fro along a single line."
  knot          | "Knot"        | "Home after one or two twists."
  trefoil       | "Trefoil"     | "The same twist, three times round."
  pinwheel      | "Pinwheel"    | "The same twist, four times round."
  snowflake     | "Snowflake"   | "The same twist, six times round."
  rose          | "Rose window" | "The same twist, twelve times round."
  ribbon        | "Ribbon"      | "It repeats, but never comes home for good."
}

// `paces` and `ticks` are how long it takes to draw the figure once, or one repeat of a ribbon.
pub data Figure { shape: Shape, paces: Int, ticks: Tick }

data Pace { tick: Tick, heading: Heading }

pub fn figure_of(route: Route) -> Figure {
  spec legs = route.gait.legs
  spec end = offset_on(route.gait, result.ticks)

  // It takes the stated pace on the stated tick, and is home then unless it walks a ribbon.
  claim legs.trips_at(result.ticks) and trips_counted(legs, result.ticks) == result.paces
  claim is_home(end) == (result.shape != :ribbon)

  // Wherever it is, that many more paces carry it just as far again. So a figure is finished, with
  // nothing new to draw, and a ribbon goes further from home with each repeat.
  claim every tick: Tick {
    every later: Tick {
      if trips_counted(legs, later) == trips_counted(legs, tick) + result.paces {
        offset_on(route.gait, later) == plus(offset_on(route.gait, tick), end)
      }
    }
  }

  paces = paces_of(route)
  headings = paces.map(pace => pace.heading)
  length = shortest_repeat(headings)
  proof trail.repeats_forever(route, headings, length, paces[length - 1].tick)
  bends = List.filled_by(paces.size, at => {
    (headings[(at + 1) % paces.size] - headings[at]).floor_mod(12)
  })

  // The figure is one twist, drawn again and again until the beetle faces the way that it began.
  twist = bends[..shortest_repeat(bends)]
  swing = twist.sum() % 12
  shape = if not route.comes_home() {
    Shape.ribbon
  } else if twist.count(bend => bend != 0) == 1 {
    polygon(min(swing, 12 - swing))
  } else {
    rosette(length / twist.size)
  }

  Figure { shape, paces: length, ticks: paces[length - 1].tick }
}

pub fn shape_of(gait: Gait) -> Shape {
  claim every shape: Shape { draws(gait, shape) == (shape == result) }

  figure_of(Route(gait)).shape
}

// A walk isn't proved to end, and a claim that counts walks has to allow for that.
pub spec fn draws(gait: Gait, shape: Shape) -> Bool {
  opaque

  Route(gait) returns _
    and figure_of(Route(gait)) returns _
    and figure_of(Route(gait)).shape == shape
}

fn paces_of(route: Route) -> List<Pace> {
  spec legs = route.gait.legs
  claim result.size > 0 by { wheel.trips_add_up(legs, route.cycle()) }
  claim are_paces_of(route.gait, route.cycle(), result.map(pace => pace.heading))
  claim every at, pace in result {
    legs.trips_at(pace.tick) and trips_counted(legs, pace.tick) == at + 1
  }

  var paces = List<Pace>()
  for tick in 1..route.cycle() + 1 {
    invariant are_paces_of(route.gait, tick - 1, paces.map(pace => pace.heading))

    if route.gait.legs.trips_at(tick) {
      paces.push(Pace { tick, heading: route.pose_at(tick).heading })
    }
  }

  paces
}

// The length of the shortest list that gives this one when it's repeated.
fn shortest_repeat(items: [Int]) -> Int {
  claim if items.size > 0 { is_repeated(items, result) }

  for length in 1..items.size {
    if items.size % length == 0 and items[length..] == items[..items.size - length] {
      return length
    }
  }

  items.size
}

table polygon(hours_at_each_corner: Int) -> Shape {
  1    => :ring
  2    => :hexagon
  3    => :square
  4    => :triangle
  5    => :star
  else => :shuttle
}

table rosette(folds: Int) -> Shape {
  3    => :trefoil
  4    => :pinwheel
  6    => :snowflake
  12   => :rose
  else => :knot
}
