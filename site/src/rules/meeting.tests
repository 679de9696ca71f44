import ./helpers { wheel_of }

test "rubies on 7 and 9 teeth meet once in 63 ticks" {
  (seven, nine) = (wheel_of(7, [2]), wheel_of(9, [5]))
  expect rhythm(seven, nine) == Rhythm { first: 23, period: 63 }
  expect next_meeting(seven, nine, 22) == 23
  expect next_meeting(seven, nine, 23) == 86
  expect next_meeting(seven, nine, 63_000_000_000_030) == 63_000_000_000_086
}

test "an odd ruby never meets an even one, if both wheels are even" {
  expect rhythm(wheel_of(8, [3]), wheel_of(12, [6])) is none
}

test "the rarest meeting there can be is found" {
  expect rhythm(wheel_of(28, [28]), wheel_of(27, [27])) == Rhythm { first: 756, period: 756 }
}

test "a rhythm follows the Chinese remainder theorem" (first: Wheel, second: Wheel) {
  shared = first.teeth.gcd(second.teeth)
  can_meet = (first.ruby() - second.ruby()) % shared == 0
  period = rhythm(first, second).map(found => found.period)
  expect period == if can_meet { some(first.teeth * second.teeth / shared) } else { none }
}

test "a rhythm's counts match two wheels that are watched" (first: Wheel, second: Wheel) {
  found = rhythm(first, second) else return
  var count = 0
  var last: Int? = none
  for tick in 0..1600 {
    if meet_at(first, second, tick) {
      count += 1
      last = tick
    }

    expect found.count_by(tick) == count
    expect found.latest_by(tick) == last
    expect found.ticks_since(tick) == last.map(then => tick - then)
  }
}

test "the meetings after a tick leave out one that's on it" {
  whole = Rhythm { first: 23, period: 63 }
  expect [0, 22, 23, 85, 86].map(since => Int(whole.after(since).first)) == [23, 23, 86, 86, 149]
}
