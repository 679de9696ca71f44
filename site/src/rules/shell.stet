// The shapes of shells and gears. Every length is a whole number, so a fit is never a near miss.
//
// The middle of the shell is at (0, 0), and the head is toward negative y.
import json { Json }
import ./wheel

// A shell holds everything that's within `radius` of its spine, which runs down the middle from
// -half_spine to half_spine.
pub table Shell | title: Str | radius: Int | half_spine: Int {
  ladybird      | "Ladybird" | 255         | 30
  scarab        | "Scarab"   | 220         | 100
  longhorn      | "Longhorn" | 180         | 180
}

pub Shell is Json

// All teeth are the same size, so a gear's radius is in step with how many it has.
pub const radius_per_tooth = 5

// How far a tooth sticks out past the circle on which its gear rolls.
pub const tooth_height = 10

pub type Coordinate = Int where -2000 <= it <= 2000

// Where a gear's axle is, and how many teeth the gear has.
pub data Seat { x: Coordinate, y: Coordinate, teeth: wheel.Teeth }

pub fn Seat.radius(self) -> Int { @teeth * radius_per_tooth }
pub fn Seat.tip_radius(self) -> Int { @radius() + tooth_height }

fn Seat.distance_squared(self, other: Seat) -> Int {
  (@x - other.x) * (@x - other.x) + (@y - other.y) * (@y - other.y)
}

// Two gears mesh when the circles on which they roll just touch.
pub fn Seat.meshes_with(self, other: Seat) -> Bool {
  apart = @radius() + other.radius()
  @distance_squared(other) == apart * apart
}

pub fn Seat.is_clear_of(self, other: Seat) -> Bool {
  apart = @tip_radius() + other.tip_radius()
  @distance_squared(other) > apart * apart
}

pub fn Shell.holds(self, seat: Seat) -> Bool {
  room = @radius - seat.tip_radius()
  past_spine = seat.y - seat.y.clamp(-@half_spine, @half_spine)
  room >= 0 and seat.x * seat.x + past_spine * past_spine <= room * room
}

// The two tests above look only at axles. These lemmas show what they mean for every tooth.

pub spec fn is_within(x: Int, y: Int, reach: Int) -> Bool { x * x + y * y <= reach * reach }

// Whether the gear's teeth sweep over this point as it turns.
pub spec fn sweeps(seat: Seat, x: Int, y: Int) -> Bool {
  is_within(x - seat.x, y - seat.y, seat.teeth * radius_per_tooth + tooth_height)
}

pub spec fn is_inside(shell: Shell, x: Int, y: Int) -> Bool {
  any along in -shell.half_spine..=shell.half_spine { is_within(x, y - along, shell.radius) }
}

pub proof fn nothing_pokes_out(shell: Shell, seat: Seat, x: Int, y: Int) {
  require shell.holds(seat) and sweeps(seat, x, y)
  claim is_inside(shell, x, y)

  along = seat.y.clamp(-shell.half_spine, shell.half_spine)
  room = shell.radius - seat.tip_radius()
  reaches_add(seat.x, seat.y - along, room, x - seat.x, y - seat.y, seat.tip_radius())
}

pub proof fn nothing_clashes(first: Seat, second: Seat, x: Int, y: Int) {
  require first.is_clear_of(second) and sweeps(first, x, y)
  claim not sweeps(second, x, y)

  if sweeps(second, x, y) {
    reaches_add(
      first.x - x,
      first.y - y,
      first.tip_radius(),
      x - second.x,
      y - second.y,
      second.tip_radius(),
    )
  }
}

// This is the triangle inequality.
proof fn reaches_add(x: Int, y: Int, reach: Int, dx: Int, dy: Int, further: Int) {
  require reach >= 0 and further >= 0 and is_within(x, y, reach) and is_within(dx, dy, further)
  claim is_within(x + dx, y + dy, reach + further)

  dot = x * dx + y * dy
  cross = x * dy - y * dx

  // By Lagrange's identity, the dot product is no more than the product of the two lengths.
  prove dot * dot + cross * cross == (x * x + y * y) * (dx * dx + dy * dy)
  products_keep_order(x * x + y * y, reach * reach, dx * dx + dy * dy, further * further)
  roots_keep_order(dot, reach * further)
}

proof fn products_keep_order(a: Int, above_a: Int, b: Int, above_b: Int) {
  require 0 <= a <= above_a and 0 <= b <= above_b
  claim a * b <= above_a * above_b
}

proof fn roots_keep_order(a: Int, b: Int) {
  require b >= 0 and a * a <= b * b
  claim a <= b
}
