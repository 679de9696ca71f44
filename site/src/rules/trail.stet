// The proof that a beetle whose paces repeat within one cycle repeats them forever. None of it
// runs.
import ./route { Gait, Route, cycle_repeats, walked }
import ./spot { Spot, pace }
import ./wheel { Tick, peg_under_lever, trips_counted }

// A way from one Spot to another, in numbers that have no limit.
pub spec data Offset { x: Int, x_roots: Int, y: Int, y_roots: Int }

// Where walking tick by tick has brought the beetle.
pub spec fn offset_on(gait: Gait, tick: Int) -> Offset {
  at = walked(gait, tick)
  Offset { x: at.x, x_roots: at.x_roots, y: at.y, y_roots: at.y_roots }
}

pub spec fn is_home(offset: Offset) -> Bool {
  offset.x == 0 and offset.x_roots == 0 and offset.y == 0 and offset.y_roots == 0
}

pub spec fn plus(first: Offset, second: Offset) -> Offset {
  Offset {
    x: first.x + second.x,
    x_roots: first.x_roots + second.x_roots,
    y: first.y + second.y,
    y_roots: first.y_roots + second.y_roots,
  }
}

spec fn times(count: Int, offset: Offset) -> Offset {
  Offset {
    x: count * offset.x,
    x_roots: count * offset.x_roots,
    y: count * offset.y,
    y_roots: count * offset.y_roots,
  }
}

spec fn as_offset(spot: Spot) -> Offset {
  Offset { x: spot.x, x_roots: spot.x_roots, y: spot.y, y_roots: spot.y_roots }
}

// Whether these are the headings of all the paces that are taken up to this tick.
pub spec fn are_paces_of(gait: Gait, until: Int, headings: [Int]) -> Bool {
  headings.size == trips_counted(gait.legs, until) and every tick in 1..=until {
    if peg_under_lever(gait.legs, tick) is not none {
      headings.get(trips_counted(gait.legs, tick) - 1) == walked(gait, tick).heading
    }
  }
}

// Whether the list is its first `length` items, a whole number of times.
pub spec fn is_repeated(items: [Int], length: Int) -> Bool {
  0 < length <= items.size
    and items.size % length == 0
    and every at in length..items.size { items[at] == items[at - length] }
}

// Where this many paces lead, if they take the first `length` headings over and over.
spec fn paced(headings: [Int], length: Int, paces: Int) -> Offset {
  require 0 < length <= headings.size

  if paces <= 0 { return as_offset(spot.home) }
  plus(
    paced(headings, length, paces - 1),
    as_offset(pace(headings[(paces - 1) % length].floor_mod(12))),
  )
}

// `end` is a tick by which the beetle has taken `length` paces.
pub proof fn repeats_forever(route: Route, headings: [Int], length: Int, end: Tick) {
  spec gait = route.gait

  require are_paces_of(gait, route.cycle(), headings) and is_repeated(headings, length)
  require trips_counted(gait.legs, end) == length

  claim is_home(offset_on(gait, end)) == route.comes_home()
  claim every tick: Tick {
    every later: Tick {
      if trips_counted(gait.legs, later) == trips_counted(gait.legs, tick) + length {
        offset_on(gait, later) == plus(offset_on(gait, tick), offset_on(gait, end))
      }
    }
  } by {
    // Both places follow from their counts of paces, which are one repeat apart.
    keeps_pace(route, headings, length, tick)
    keeps_pace(route, headings, length, later)
    one_repeat_adds(headings, length, trips_counted(gait.legs, tick))
  }

  keeps_pace(route, headings, length, end)
  keeps_pace(route, headings, length, route.cycle())
  repeats_add(headings, length, headings.size / length, 0)
}

// The place depends only on how many paces have been taken.
proof fn keeps_pace(route: Route, headings: [Int], length: Int, tick: Int) {
  spec gait = route.gait

  require are_paces_of(gait, route.cycle(), headings) and is_repeated(headings, length)
  require tick >= 0

  claim offset_on(gait, tick) == paced(headings, length, trips_counted(gait.legs, tick))

  decreases tick

  if tick > route.cycle() {
    earlier = tick - route.cycle()
    keeps_pace(route, headings, length, earlier)
    keeps_pace(route, headings, length, route.cycle())
    cycle_repeats(route, earlier)
    trips_repeat(gait.legs, route.cycle(), earlier)
    repeats_add(headings, length, headings.size / length, trips_counted(gait.legs, earlier))
    repeats_add(headings, length, headings.size / length, 0)
  } else if tick > 0 {
    keeps_pace(route, headings, length, tick - 1)
    if peg_under_lever(gait.legs, tick) is not none {
      is_in_first_repeat(headings, length, trips_counted(gait.legs, tick) - 1)
    }
  }
}

proof fn trips_repeat(legs: wheel.Wheel, cycle: Int, tick: Int) {
  require cycle >= 0 and cycle % legs.teeth == 0 and tick >= 0
  claim trips_counted(legs, tick + cycle) == trips_counted(legs, tick) + trips_counted(legs, cycle)

  if tick > 0 {
    trips_repeat(legs, cycle, tick - 1)
    wheel.whole_turns_change_nothing(legs.teeth, tick, cycle / legs.teeth)
  }
}

proof fn is_in_first_repeat(items: [Int], length: Int, at: Int) {
  require is_repeated(items, length) and 0 <= at < items.size
  claim items[at] == items[at % length]

  if at >= length { is_in_first_repeat(items, length, at - length) }
}

proof fn one_repeat_adds(headings: [Int], length: Int, paces: Int) {
  require 0 < length <= headings.size and paces >= 0
  claim paced(headings, length, paces + length)
    == plus(paced(headings, length, paces), paced(headings, length, length))

  if paces > 0 { one_repeat_adds(headings, length, paces - 1) }
}

proof fn repeats_add(headings: [Int], length: Int, repeats: Int, paces: Int) {
  require 0 < length <= headings.size and repeats >= 0 and paces >= 0
  claim paced(headings, length, paces + repeats * length)
    == plus(paced(headings, length, paces), times(repeats, paced(headings, length, length)))

  if repeats > 0 {
    repeats_add(headings, length, repeats - 1, paces)
    one_repeat_adds(headings, length, paces + (repeats - 1) * length)
  }
}
