// Lays a beetle's route out on a square sheet of paper.
import ../rules/figure { Figure, figure_of }
import ../rules/meeting { Rhythm }
import ../rules/route { Gait, Route }
import ../rules/spot { Point }
import ../rules/wheel { Tick }
import ./gears { polyline }
import ./stance { Instant, mix }

// The sheet runs from 0 to this, both ways.
pub const sheet_size = 1000.0

const drawing_size = 820.0
const longest_pace = 300.0

// `span` is how many ticks the sheet shows. A beetle that walks a ribbon then gets a fresh sheet,
// and any other is back where it began. `line` is path data for the whole drawing.
pub type Sheet {
  route: Route,
  span: Int,
  middle: Point,
  scale: F64,
  pub readonly figure: Figure,
  pub readonly paces: Int,
  pub readonly line: Text,
}

pub fn Sheet.new(gait: Gait) -> Sheet {
  route = Route(gait)
  figure = figure_of(route)
  span = route.cycle() * if route.comes_home() { 1 } else { cycles_for_ribbon(route) }
  points = footprints(route, if route.comes_home() { figure.ticks } else { span })
  (middle, extent) = bounds(points)
  scale = min(drawing_size / extent, longest_pace)
  line = polyline(points.map(point => on_paper(point, middle, scale)))
  Sheet { route, span, middle, scale, figure, paces: points.size - 1, line }
}

// Enough cycles to make a ribbon a few times as long as it's wide.
fn cycles_for_ribbon(route: Route) -> Int {
  (_, extent) = bounds(footprints(route, route.cycle()))
  shift = route.shift().point()
  (max(2.0 * extent, 14.0) / shift.x.hypot(shift.y)).ceil().to_int_clamped(2, 10)
}

fn footprints(route: Route, until: Tick) -> List<Point> {
  var points: List<Point> = [spot.home.point()]
  for tick in 1..=until {
    if route.gait.legs.trips_at(tick) { points.push(route.pose_at(tick).spot.point()) }
  }

  points
}

// The middle of the box round these points, and the length of its longer side.
fn bounds(points: [Point]) -> (Point, F64) {
  var left = 0.0, right = 0.0, top = 0.0, bottom = 0.0
  for point in points {
    left = min(left, point.x)
    right = max(right, point.x)
    top = min(top, point.y)
    bottom = max(bottom, point.y)
  }

  (Point { x: (left + right) / 2.0, y: (top + bottom) / 2.0 }, max(right - left, bottom - top))
}

fn on_paper(point: Point, middle: Point, scale: F64) -> Point {
  Point {
    x: sheet_size / 2.0 + (point.x - middle.x) * scale,
    y: sheet_size / 2.0 + (point.y - middle.y) * scale,
  }
}

// The tick on which the beetle began the sheet that it's on, or last began its figure.
fn Sheet.start_before(self, tick: Tick) -> Tick { max(tick - 1, 0) / @span * @span }

pub fn Sheet.point_at(self, tick: Tick) -> Point {
  on_paper(@route.pose_at(tick - @start_before(tick)).spot.point(), @middle, @scale)
}

// Where the beetle is drawn, and which way it faces, in degrees clockwise from straight up.
pub data Place { x: F64, y: F64, angle: F64 }

pub fn Sheet.place_at(self, now: Instant) -> Place {
  (from, to) = (@point_at(now.previous() - @start_before(now.tick)), @point_at(now.tick))
  still_to_turn = F64(@route.gait.swing_at(now.tick)) * (1.0 - now.progress)
  Place {
    x: mix(from.x, to.x, now.progress),
    y: mix(from.y, to.y, now.progress),
    angle: 30.0 * (F64(@route.pose_at(now.tick).heading) - still_to_turn),
  }
}

// The tick since which the ink has been building up.
fn Sheet.ink_start(self, tick: Tick) -> Tick {
  if @route.comes_home() { 0 } else { @start_before(tick) }
}

// How many paces of the line have been inked.
pub fn Sheet.inked_at(self, now: Instant) -> F64 {
  (legs, start) = (@route.gait.legs, @ink_start(now.tick))
  paces = mix(
    F64(legs.trips_by(now.previous() - start)),
    F64(legs.trips_by(now.tick - start)),
    now.progress,
  )
  min(paces, F64(@paces))
}

const most_stars = 24

// Where the latest flourishes on this sheet were made.
pub fn Sheet.stars_by(self, rhythm: Rhythm, tick: Tick) -> List<Point> {
  count = rhythm.count_by(tick)
  first = max(rhythm.count_by(@ink_start(tick)), count - most_stars)
  List.filled_by(count - first, at => @point_at(rhythm.first + (first + at) * rhythm.period))
}

// Where the beetle will be on a later tick, unless it will have walked off this sheet by then.
pub fn Sheet.point_ahead(self, tick: Tick, later: Tick) -> Point? {
  if @ink_start(later) == @ink_start(tick) { @point_at(later) } else { none }
}
