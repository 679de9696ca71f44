// Exact places on the table.
//
// A beetle always faces one of the twelve hours of a clock, so each pace moves it by some halves
// and some halves of √3. Counting those two apart keeps a walk in whole numbers, and so a beetle
// that comes home is exactly home, however long it has walked.

// The hour that a beetle faces. 0 is twelve o'clock, which is up the page.
pub type Heading = Int where 0 <= it < 12

// This is (x + x_roots·√3) / 2 paces to the right of home, and likewise down the page.
pub data Spot { x: Int = 0, x_roots: Int = 0, y: Int = 0, y_roots: Int = 0 }

pub const home = Spot {}

pub table pace(heading: Heading) -> Spot {
  0    => Spot { y: -2 }
  1    => Spot { x: 1, y_roots: -1 }
  2    => Spot { x_roots: 1, y: -1 }
  3    => Spot { x: 2 }
  4    => Spot { x_roots: 1, y: 1 }
  5    => Spot { x: 1, y_roots: 1 }
  6    => Spot { y: 2 }
  7    => Spot { x: -1, y_roots: 1 }
  8    => Spot { x_roots: -1, y: 1 }
  9    => Spot { x: -2 }
  10   => Spot { x_roots: -1, y: -1 }
  else => Spot { x: -1, y_roots: -1 }
}

// The first pace is one unit up the page, and each is the one before it turned 30° clockwise. That
// takes (x, y) to (√3·x - y, x + √3·y) / 2.
pub proof fn paces_go_round_the_clock(hour: Heading) {
  spec this = pace(hour)
  spec next = pace((hour + 1) % 12)
  claim pace(0) == Spot { y: -2 }
  claim 2 * next.x == 3 * this.x_roots - this.y and 2 * next.x_roots == this.x - this.y_roots
  claim 2 * next.y == this.x + 3 * this.y_roots and 2 * next.y_roots == this.x_roots + this.y
}

pub fn Spot.plus(self, other: Spot, times: Int = 1) -> Spot {
  Spot {
    x: @x + other.x * times,
    x_roots: @x_roots + other.x_roots * times,
    y: @y + other.y * times,
    y_roots: @y_roots + other.y_roots * times,
  }
}

// A place in paces. It's rounded, so it's only for drawing, and is never added up.
pub data Point { x: F64, y: F64 }

pub fn Spot.point(self) -> Point {
  root = 3.0.sqrt()
  Point { x: (F64(@x) + F64(@x_roots) * root) / 2.0, y: (F64(@y) + F64(@y_roots) * root) / 2.0 }
}

test "a pace goes one unit toward its hour on the clock" {
  for hour in 0..12 {
    angle = F64(hour) * 3.141592653589793 / 6.0
    point = pace(hour).point()
    expect (point.x - angle.sin()).abs() < 0.000001 and (point.y + angle.cos()).abs() < 0.000001
  }
}
