// The outlines of gears, and the angles at which their teeth fall into each other's gaps.
// Angles are in degrees, clockwise from three o'clock.
import math { pi }
import ../rules/shell { Seat, tooth_height }
import ../rules/spot { Point }
import ../rules/train { Train }
import ./stance { Instant, mix }

// `lever` is the angle of the lever, where the last tooth stands on tick 0. `spin` is 1 for a gear
// that turns clockwise, and -1 for one that turns the other way.
pub data Gear { seat: Seat, lever: F64, spin: F64 }

pub fn gears_of(train: Train) -> List<Gear> {
  var gears: List<Gear> = [Gear { seat: train.seats[0], lever: -90.0, spin: 1.0 }]
  for at in 1..train.seats.size { gears.push(driven_by(gears[at - 1], train.seats[at])) }
  gears
}

// Sets a gear so that it offers a gap to each of the driver's teeth, with its lever near the top.
fn driven_by(driver: Gear, seat: Seat) -> Gear {
  pitch = 360.0 / F64(seat.teeth)
  contact = F64(seat.y - driver.seat.y).atan2(F64(seat.x - driver.seat.x)) * 180.0 / pi
  teeth_to_contact = (contact - driver.lever) / driver.pitch()
  any_tooth = contact + 180.0 + (teeth_to_contact - 0.5) * pitch
  lever = any_tooth - ((any_tooth + 90.0) / pitch).round() * pitch
  Gear { seat, lever, spin: -driver.spin }
}

fn Gear.pitch(self) -> F64 { 360.0 / F64(@seat.teeth) }

// The angle comes from the tick's remainder, so it's as true after a year as on the first day.
pub fn Gear.angle_at(self, now: Instant) -> F64 {
  tooth = F64(now.tick % @seat.teeth)
  @lever + @spin * @pitch() * mix(tooth - 1.0, tooth, now.progress)
}

fn Gear.peg_radius(self) -> F64 { F64(max(@seat.radius() - 24, 28)) }

// Where a tooth's peg stands, from the axle, before the gear is turned.
pub fn Gear.peg_point(self, tooth: Int) -> Point {
  polar(@peg_radius(), -@spin * @pitch() * F64(tooth))
}

// Where a peg trips the lever, from the axle.
pub fn Gear.lever_point(self) -> Point { polar(@peg_radius(), @lever) }

pub fn Gear.cap_radius(self) -> Int { (@seat.radius() * 2 / 5).clamp(17, 28) }

// Path data for the whole gear.
pub fn Gear.outline(self) -> Text { @rim() + @windows() }

// Path data for the teeth alone.
pub fn Gear.rim(self) -> Text {
  (rolling, pitch) = (F64(@seat.radius()), @pitch())

  // A tooth stops just short of the height that the fit allows for, and its gap is a little deeper.
  (tip, root) = (F64(tooth_height - 1), F64(-tooth_height - 1))
  profile = [(root, -0.29), (0.0, -0.22), (tip, -0.08), (tip, 0.08), (0.0, 0.22), (root, 0.29)]
  var corners = List<Point>()
  for tooth in 0..@seat.teeth {
    for (rise, along) in profile {
      corners.push(polar(rolling + rise, (F64(tooth) + along) * pitch))
    }
  }

  "{polyline(corners)}Z"
}

// The gaps between the spokes, in a gear that has room for them.
fn Gear.windows(self) -> Text {
  if @seat.teeth < 16 { return "" }
  (inner, outer) = (F64(@cap_radius()) + 3.0, @peg_radius() - 13.0)
  spokes = if @seat.teeth < 22 { 4 } else { 5 }
  width = 360.0 / F64(spokes)
  var path = ""
  for spoke in 0..spokes {
    from = F64(spoke) * width
    rim = arc(outer, from + 400.0 / outer, from + width - 400.0 / outer)
    hub = arc(inner, from + width - 400.0 / inner, from + 400.0 / inner)
    path.add("{polyline(rim + hub)}Z")
  }

  path
}

// The spring's coil, which hugs the axle when it's wound and lies against the barrel when it's not.
pub fn coil(wound_share: F64) -> Text {
  bunching = mix(0.3, 1.6, wound_share)
  polyline(List.filled_by(91, at => {
    polar(5.0 + 29.0 * (F64(at) / 90.0).pow(bunching), F64(at) * 18.0)
  }))
}

fn arc(radius: F64, from: F64, to: F64) -> List<Point> {
  List.filled_by(9, at => polar(radius, mix(from, to, F64(at) / 8.0)))
}

pub fn polar(radius: F64, degrees: F64) -> Point {
  Point { x: radius * (degrees * pi / 180.0).cos(), y: radius * (degrees * pi / 180.0).sin() }
}

pub fn polyline(points: [Point]) -> Text {
  "M" + points.map(point => "{point.x.to_fixed(2)} {point.y.to_fixed(2)}").join("L")
}
