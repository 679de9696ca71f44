// Where a beetle is on any tick.
import ./spot { Heading, Spot, pace }
import ./wheel { Side, Tick, Wheel, peg_under_lever }

// How many hours of the clock a beetle swings round when a steering peg trips.
pub type Swivel = Int where 1 <= it <= 5

// The parts that decide where a beetle goes.
pub data Gait { legs: Wheel, steering: Wheel, swivel: Swivel }

// Two beetles walk alike if they step on the same ticks, and turn on the same ticks, the same way
// and by the same angle.
pub spec fn walk_alike(first: Gait, second: Gait) -> Bool {
  every tick: Int {
    if tick > 0 { moves_on(first, tick) == moves_on(second, tick) }
  }
}

// Whether it steps, and which way and how far it turns if it does.
spec fn moves_on(gait: Gait, tick: Int) -> (Bool, (Side, Swivel)?) {
  steps = peg_under_lever(gait.legs, tick) is not none
  peg = peg_under_lever(gait.steering, tick) else return (steps, none)
  (steps, (peg.side, gait.swivel))
}

// Wheels that look different can act alike, so this compares each pair's actions until both wheels
// are back where they began.
pub fn Gait.is_like(self, other: Gait) -> Bool {
  claim result == walk_alike(self, other)

  for tick in 1..=@legs.teeth * other.legs.teeth {
    if @legs.trips_at(tick) != other.legs.trips_at(tick) { return false }
  }

  for tick in 1..=@steering.teeth * other.steering.teeth {
    if @swing_at(tick) != other.swing_at(tick) { return false }
  }

  prove every tick: Int { tick <= 0 or moves_on(self, tick) == moves_on(other, tick) } by {
    if tick > 0 { stay_alike(self, other, tick) }
  }

  true
}

proof fn stay_alike(first: Gait, second: Gait, tick: Int) {
  spec steps = first.legs.teeth * second.legs.teeth
  spec turns = first.steering.teeth * second.steering.teeth

  require tick > 0
  require every early in 1..=steps { moves_on(first, early).0 == moves_on(second, early).0 }
  require every early in 1..=turns { moves_on(first, early).1 == moves_on(second, early).1 }

  claim moves_on(first, tick) == moves_on(second, tick)

  wheel.go_round_together(first.legs.teeth, second.legs.teeth, tick, 0)
  wheel.go_round_together(first.steering.teeth, second.steering.teeth, tick, 0)
  spec step = (tick - 1) % steps + 1
  spec turn = (tick - 1) % turns + 1
  prove moves_on(first, step).0 == moves_on(second, step).0
  prove moves_on(first, turn).1 == moves_on(second, turn).1
}

pub data Pose { spot: Spot = spot.home, heading: Heading = 0 }

// The model walks tick by tick from home, for as long as it's asked to.

pub spec data Walker { heading: Int, x: Int, x_roots: Int, y: Int, y_roots: Int }

pub spec fn walked(gait: Gait, ticks: Int) -> Walker {
  claim 0 <= result.heading < 12

  if ticks <= 0 {
    return Walker { heading: 0, x: 0, x_roots: 0, y: 0, y_roots: 0 }
  }

  before = walked(gait, ticks - 1)
  heading = match peg_under_lever(gait.steering, ticks) {
    some(peg) if peg.side == :left => (before.heading + 12 - gait.swivel) % 12
    some(_) => (before.heading + gait.swivel) % 12
    none => before.heading
  }

  turned = Walker { ..before, heading }
  if peg_under_lever(gait.legs, ticks) is none { turned } else { moved(turned, pace(heading), 1) }
}

// So two that don't walk alike can be told apart on the paper, by a place or a heading.
pub proof fn other_walks_show(first: Gait, second: Gait) {
  require every tick: Int { walked(first, tick) == walked(second, tick) }
  claim walk_alike(first, second)
}

spec fn moved(walker: Walker, by_spot: Spot, times: Int) -> Walker {
  Walker {
    heading: walker.heading,
    x: walker.x + by_spot.x * times,
    x_roots: walker.x_roots + by_spot.x_roots * times,
    y: walker.y + by_spot.y * times,
    y_roots: walker.y_roots + by_spot.y_roots * times,
  }
}

spec fn as_walker(pose: Pose) -> Walker {
  at = pose.spot
  Walker { heading: pose.heading, x: at.x, x_roots: at.x_roots, y: at.y, y_roots: at.y_roots }
}

// How far the beetle swings on this tick, in hours clockwise.
pub fn Gait.swing_at(self, tick: Tick) -> Int {
  peg = @steering.peg_at(tick) else return 0
  if peg.side == :left { -@swivel } else { @swivel }
}

// If both levers trip on the same tick, the beetle turns first and then steps.
fn Pose.after(self, gait: Gait, tick: Tick) -> Pose {
  heading = (@heading + gait.swing_at(tick)).floor_mod(12)
  Pose { heading, spot: if gait.legs.trips_at(tick) { @spot.plus(pace(heading)) } else { @spot } }
}

// One whole cycle of a walk, at the end of which the wheels and the heading are as they began.
pub type Route { pub readonly gait: Gait, poses: List<Pose> }
  claim @poses.size >= 2
  claim every tick, pose in @poses { as_walker(pose) == walked(@gait, tick) }
  claim starts_over(@gait, @poses.size - 1, @poses[@poses.size - 1])

fn starts_over(gait: Gait, tick: Tick, pose: Pose) -> Bool {
  tick % gait.legs.teeth == 0 and tick % gait.steering.teeth == 0 and pose.heading == 0
}

pub fn Route.new(gait: Gait) -> Route {
  claim result.gait == gait

  var poses: List<Pose> = [Pose {}]
  loop {
    invariant every tick, pose in poses { as_walker(pose) == walked(gait, tick) }

    now = poses.size
    next = poses[now - 1].after(gait, now)
    poses.push(next)
    if starts_over(gait, now, next) { return Route { gait, poses } }
  }
}

// How many ticks a cycle takes.
pub fn Route.cycle(self) -> Int { @poses.size - 1 }

// How far each cycle carries the beetle.
pub fn Route.shift(self) -> Spot { @poses[@cycle()].spot }

pub fn Route.comes_home(self) -> Bool { @shift() == spot.home }

// This takes the same short time for any tick, and gives just what walking there would.
pub fn Route.pose_at(self, tick: Tick) -> Pose {
  claim as_walker(result) == walked(@gait, tick)

  (cycles, rest) = (tick / @cycle(), tick % @cycle())
  proof cycles_repeat(self, cycles, rest)
  pose = @poses[rest]
  Pose { spot: pose.spot.plus(@shift(), times: cycles), heading: pose.heading }
}

// A beetle that comes home treads in its own footprints forever.
pub proof fn never_drifts(route: Route, tick: Tick) {
  require route.comes_home()
  claim walked(route.gait, tick + route.cycle()) == walked(route.gait, tick)

  cycle_repeats(route, tick)
}

pub proof fn cycle_repeats(route: Route, ticks: Int) {
  require ticks >= 0
  claim walked(route.gait, ticks + route.cycle())
    == moved(walked(route.gait, ticks), route.shift(), 1)

  if ticks > 0 {
    (legs, steering) = (route.gait.legs.teeth, route.gait.steering.teeth)
    cycle_repeats(route, ticks - 1)
    wheel.whole_turns_change_nothing(legs, ticks, route.cycle() / legs)
    wheel.whole_turns_change_nothing(steering, ticks, route.cycle() / steering)
  }
}

proof fn cycles_repeat(route: Route, cycles: Int, rest: Int) {
  require cycles >= 0 and rest >= 0
  claim walked(route.gait, cycles * route.cycle() + rest)
    == moved(walked(route.gait, rest), route.shift(), cycles)

  if cycles > 0 {
    cycles_repeat(route, cycles - 1, rest)
    cycle_repeats(route, (cycles - 1) * route.cycle() + rest)
  }
}
