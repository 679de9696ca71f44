// Names the figure that a route draws.
import ./route { Route }
import ./spot { Heading }
import ./wheel { Tick }

pub table Shape | title: Str    | summary: Str {
  square        | "Square"      | "Four equal sides, and nothing else."
  triangle      | "Triangle"    | "Three equal sides, and nothing else."
  hexagon       | "Hexagon"     | "Six equal sides, and nothing else."
  ring          | "Ring"        | "Twelve equal sides, all but a circle."
  star          | "Star"        | "Twelve equal strokes, and twelve sharp points."
  shuttle       | "Shuttle"     | "To and fro along a single line."
  knot          | "Knot"        | "Home after one or two twists."
  trefoil       | "Trefoil"     | "The same twist, three times round."
  pinwheel      | "Pinwheel"    | "The same twist, four times round."
  snowflake     | "Snowflake"   | "The same twist, six times round."
  rose          | "Rose window" | "The same twist, twelve times round."
  ribbon        | "Ribbon"      | "It repeats, but never comes home for good."
}

// `paces` and `ticks` are how long it takes to draw the figure once, or one repeat of a ribbon.
pub data Figure { shape: Shape, paces: Int, ticks: Tick }

data Pace { tick: Tick, heading: Heading }

pub fn figure_of(route: Route) -> Figure {
  paces = paces_of(route)
  bends = List.filled_by(paces.size, at => {
    (paces[(at + 1) % paces.size].heading - paces[at].heading).floor_mod(12)
  })

  // The figure is one twist, drawn again and again until the beetle faces the way that it began.
  twist = bends[..shortest_repeat(bends)]
  swing = twist.sum() % 12
  folds = 12 / swing.gcd(12)
  shape = if not route.comes_home() {
    Shape.ribbon
  } else if twist.count(bend => bend != 0) == 1 {
    polygon(min(swing, 12 - swing))
  } else {
    rosette(folds)
  }

  Figure { shape, paces: twist.size * folds, ticks: paces[twist.size * folds - 1].tick }
}

fn paces_of(route: Route) -> List<Pace> {
  var paces = List<Pace>()
  for tick in 1..=route.cycle() {
    if route.gait.legs.trips_at(tick) {
      paces.push(Pace { tick, heading: route.pose_at(tick).heading })
    }
  }

  paces
}

// The length of the shortest list that gives this one when it's repeated.
fn shortest_repeat(items: [Int]) -> Int {
  for length in 1..items.size {
    if items.size % length == 0 and items[length..] == items[..items.size - length] {
      return length
    }
  }

  items.size
}

table polygon(hours_at_each_corner: Int) -> Shape {
  1    => :ring
  2    => :hexagon
  3    => :square
  4    => :triangle
  5    => :star
  else => :shuttle
}

table rosette(folds: Int) -> Shape {
  3    => :trefoil
  4    => :pinwheel
  6    => :snowflake
  12   => :rose
  else => :knot
}
