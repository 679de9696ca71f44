// A train of gears: the spring's barrel and then four wheels, each driven by the one before it.
import json { Json }
import ./shell { Seat, Shell, radius_per_tooth }
import ./wheel { Peg, Wheel }

// What each wheel's lever does, in the order that the spring drives them.
pub table Job | title: Str {
  step        | "Step"
  turn        | "Turn"
  blink       | "Blink"
  wings       | "Wings"
}

// Whether this peg is shown as a ruby when its wheel has this job. Every wheel has a ruby, but only
// those at the two ends of the train can make a flourish.
pub fn Job.shows_ruby(self, wheel: Wheel, peg: Peg) -> Bool {
  self is :step | :wings and peg.tooth == wheel.ruby()
}

pub const barrel_teeth = 10

// The barrel is tucked in just behind the head.
fn barrel_in(shell: Shell) -> Seat {
  Seat { x: 0, y: 66 - shell.half_spine - shell.radius, teeth: barrel_teeth }
}

// A Train can't exist unless it fits, whether it was just bred or read back from a saved nest.
// The first seat is the barrel's, and the rest are the wheels'.
pub type Train {
  pub readonly shell: Shell,
  pub readonly wheels: [Wheel; 4],
  pub readonly seats: [Seat; 5],
}
  claim @seats[0].teeth == barrel_teeth
  claim every at in 0..4 { @seats[at + 1].teeth == @wheels[at].teeth }
  claim every at in 0..5 { @shell.holds(@seats[at]) }
  claim every at in 0..4 { @seats[at + 1].meshes_with(@seats[at]) }
  claim every later in 2..5 {
    every earlier in 0..later - 1 { @seats[later].is_clear_of(@seats[earlier]) }
  }

pub Train is Json

pub fn Train.wheel(self, job: Job) -> read Wheel { @wheels[Int(job)] }

pub fn Train.move_ruby(edit self, job: Job) { @wheels[Int(job)].move_ruby() }

// Seats these wheels in the shell. Returns none if there's no room for them along the `directions`,
// though there may be some at another angle.
pub fn fit(shell: Shell, wheels: [Wheel; 4]) -> Train? {
  claim if result is some(train) { train.shell == shell and train.wheels == wheels }

  var seats = [barrel_in(shell); 5]
  if not seat_from(1, shell, wheels, edit seats) { return none }

  // The search only proposes seats, and this check decides.
  if seats[0].teeth != barrel_teeth or not shell.holds(seats[0]) { return none }
  for at in 1..5 {
    if seats[at].teeth != wheels[at - 1].teeth or not can_go(shell, seats[..at], seats[at]) {
      return none
    }
  }

  Train { shell, wheels, seats }
}

// Whether a gear can go here, and be driven by the last of those that are already in.
fn can_go(shell: Shell, placed: [Seat], seat: Seat) -> Bool {
  driver = placed.last() else return false
  others = placed[..placed.size - 1]
  shell.holds(seat) and seat.meshes_with(driver) and others.all(other => seat.is_clear_of(other))
}

// Each of these is exactly `radius_per_tooth` long, so an axle that's placed along one of them is
// on whole numbers and meshes exactly. Those that zigzag toward the tail are tried first.
const directions: List<(Int, Int)> = [
  (3, 4), (4, 3), (0, 5), (5, 0), (-3, 4), (-4, 3), (-5, 0),
  (4, -3), (-4, -3), (3, -4), (-3, -4), (0, -5),
]

claim every (across, down) in directions {
  across * across + down * down == radius_per_tooth * radius_per_tooth
}

// Fills in the seats from `at` onward, and backs up whenever a wheel has nowhere to go.
fn seat_from(at: Int, shell: Shell, wheels: [Wheel; 4], edit seats: [Seat; 5]) -> Bool {
  if at == seats.size { return true }
  driver = seats[at - 1]
  teeth = wheels[at - 1].teeth
  toward_middle = if driver.x > 0 { -1 } else { 1 }
  for (across, down) in directions {
    seat = Seat {
      x: driver.x + toward_middle * across * (driver.teeth + teeth),
      y: driver.y + down * (driver.teeth + teeth),
      teeth,
    }

    if not can_go(shell, seats[..at], seat) { continue }
    seats[at] = seat
    if seat_from(at + 1, shell, wheels, edit seats) { return true }
  }

  false
}

// Each wheel's rolling circle just touches its driver's, so it neither slips nor binds. This works
// from the wheels' own tooth counts, and shares no helper with the check in `fit`.
pub proof fn drives_every_wheel(train: Train, at: Int) {
  require 0 <= at < 4

  spec across = train.seats[at + 1].x - train.seats[at].x
  spec down = train.seats[at + 1].y - train.seats[at].y
  spec driver_teeth = if at == 0 { barrel_teeth } else { train.wheels[at - 1].teeth }
  spec apart = radius_per_tooth * (driver_teeth + train.wheels[at].teeth)
  claim across * across + down * down == apart * apart
}

// No tooth ever scrapes the shell, or jams on a gear that it isn't meant to drive.
pub proof fn runs_freely(train: Train, at: Int, x: Int, y: Int) {
  require 0 <= at < 5 and shell.sweeps(train.seats[at], x, y)
  claim shell.is_inside(train.shell, x, y)
  claim every earlier in 0..at - 1 { not shell.sweeps(train.seats[earlier], x, y) } by {
    shell.nothing_clashes(train.seats[at], train.seats[earlier], x, y)
  }

  shell.nothing_pokes_out(train.shell, train.seats[at], x, y)
}
