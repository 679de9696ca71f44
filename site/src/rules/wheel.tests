import ./helpers { wheel_of }

fn sample() -> Wheel { wheel_of(8, [3, -8]) }

test "a peg trips the lever once in each turn of its wheel" {
  wheel = sample()
  ticks = List.filled_by(20, tick => tick)
  expect ticks.filter(tick => wheel.trips_at(tick)) == [3, 8, 11, 16, 19]
  expect wheel.peg_at(11) == Peg { tooth: 3, side: :right }
  expect wheel.peg_at(16) == Peg { tooth: 8, side: :left }
}

test "a wheel is still in time after a trillion ticks" {
  wheel = sample()
  expect wheel.trips_at(1_000_000_000_003) and not wheel.trips_at(1_000_000_000_004)
  expect wheel.trips_by(1_000_000_000_003) == 250_000_000_001
}

test "the counts match a wheel that's watched tick by tick" (wheel: Wheel) {
  var trips = 0
  var last: Int? = none
  for tick in 0..100 {
    if wheel.trips_at(tick) {
      trips += 1
      last = tick
    }

    expect wheel.trips_by(tick) == trips
    expect wheel.ticks_since_trip(tick) == last.map(then => tick - then)
  }
}

test "a wheel that can't be made isn't cut" {
  expect cut(5, [1]) is none and cut(29, [1]) is none
  expect cut(8, []) is none and cut(8, [1, 2, 3, 4, 5]) is none
  expect cut(8, [0]) is none and cut(8, [9]) is none and cut(8, [3, -3]) is none
}

test "a ruby goes up the teeth and round, in whatever order the pegs were cut" {
  var wheel = wheel_of(12, [7, -12, 1, -9])
  var rubies = List<Int>()
  for _ in 0..5 {
    wheel.move_ruby()
    rubies.push(wheel.ruby())
  }

  expect rubies == [9, 12, 1, 7, 9]
}

test "a ruby visits each peg once on its way round, and the levers trip as before" (start: Wheel) {
  var wheel = copy start, rubies = List<Int>()
  for _ in start.pegs {
    wheel.move_ruby()
    rubies.push(wheel.ruby())
    for tick in 0..60 { expect wheel.peg_at(tick) == start.peg_at(tick) }
  }

  teeth = start.pegs.map(peg => peg.tooth).sorted()
  expect rubies == teeth.filter(it => it > start.ruby()) + teeth.filter(it => it <= start.ruby())
  expect wheel == start
}
