import json
import ./helpers { wheel_of }
import ./wheel { Teeth }

fn wheels_of(teeth: [Int; 4]) -> [Wheel; 4] {
  [
    wheel_of(teeth[0], [1]),
    wheel_of(teeth[1], [1]),
    wheel_of(teeth[2], [1]),
    wheel_of(teeth[3], [1]),
  ]
}

test "small wheels zigzag down the shell" {
  train = fit(:scarab, wheels_of([10, 10, 10, 10])) else panic("these fit")
  axles = train.seats.map(seat => (seat.x, seat.y))
  expect axles == [(0, -254), (60, -174), (0, -94), (60, -14), (0, 66)]
}

test "four of the largest wheels fit in no shell" (shell: Shell) {
  expect fit(shell, wheels_of([28, 28, 28, 28])) is none
}

test "any four wheels of up to 14 teeth fit in every shell" (shell: Shell, sizes: [u8; 4]) {
  teeth = [
    6 + Int(sizes[0] % 9),
    6 + Int(sizes[1] % 9),
    6 + Int(sizes[2] % 9),
    6 + Int(sizes[3] % 9),
  ]
  expect fit(shell, wheels_of(teeth)) is not none
}

test "a fitted train passes a check with a ruler" (shell: Shell, teeth: [Teeth; 4]) {
  train = fit(shell, wheels_of([teeth[0], teeth[1], teeth[2], teeth[3]])) else return
  for at, seat in train.seats {
    past_spine = max(seat.y.abs() - shell.half_spine, 0)
    expect F64(seat.x).hypot(F64(past_spine)) + F64(5 * seat.teeth + 10)
      <= F64(shell.radius) + 0.001
    for before, other in train.seats[..at] {
      gap = F64(seat.x - other.x).hypot(F64(seat.y - other.y)) - F64(5 * (seat.teeth + other.teeth))
      expect if before == at - 1 { gap.abs() < 0.001 } else { gap > 20.0 }
    }
  }
}

// Whether the last of these gears is in the shell, and clear of all but its driver.
fn has_room(shell: Shell, seats: [Seat]) -> Bool {
  last = seats[seats.size - 1]
  past_spine = max(last.y.abs() - shell.half_spine, 0)
  F64(last.x).hypot(F64(past_spine)) + F64(5 * last.teeth + 10) <= F64(shell.radius) + 0.0001
    and seats[..seats.size - 2].all(other => {
      F64(last.x - other.x).hypot(F64(last.y - other.y))
        > F64(5 * (last.teeth + other.teeth)) + 20.0001
    })
}

// Every way to lay the wheels out along the twelve whole-numbered directions.
fn all_layouts(shell: Shell, teeth: [Teeth]) -> List<List<Seat>> {
  count = teeth.last() else return [[barrel_in(shell)]]
  var layouts = List<List<Seat>>()
  for layout in all_layouts(shell, teeth[..teeth.size - 1]) {
    driver = layout[layout.size - 1]
    apart = driver.teeth + count
    for across in -5..=5 {
      for down in -5..=5 {
        if across * across + down * down != 25 { continue }
        seats =
          layout + [Seat { x: driver.x + across * apart, y: driver.y + down * apart, teeth: count }]
        if has_room(shell, seats) { layouts.push(seats) }
      }
    }
  }

  layouts
}

test "wheels are turned down only if no layout along the twelve directions has room" {
  (shell, sizes) = (Shell.all[each(0..3)], [6, 13, 19, 24, 28])
  var fitted = 0
  for code in 0..625 {
    teeth = [sizes[code / 125], sizes[code / 25 % 5], sizes[code / 5 % 5], sizes[code % 5]]
    layouts = all_layouts(shell, teeth.map(count => Teeth(count)))
    if fit(shell, wheels_of(teeth)) is some(train) {
      expect layouts.any(layout => layout == train.seats)
      fitted += 1
    } else {
      expect layouts.is_empty()
    }
  }

  expect 100 < fitted < 525
}

test "a saved train is refused if a gear that meshes pokes out or jams" {
  saved = json.encode(fit(:longhorn, wheels_of([10, 10, 10, 10])) else panic("these fit"))

  // Each of these places is exactly 100 from the last wheel's driver, which is at (60, -54). The
  // first just touches the shell, the second pokes out, and the third jams on the wheel before.
  moved_to = [`"x":120,"y":26`, `"x":160,"y":-54`, `"x":-40,"y":-54`]
  is_read =
    moved_to.map(place => json.try_decode<Train>(saved.replace(`"x":0,"y":26`, place)) is not none)
  expect is_read == [true, false, false]
}

test "a saved train is refused if one of its gears has been moved" {
  train = fit(:scarab, wheels_of([10, 10, 10, 10])) else panic("these fit")
  saved = json.encode(train)
  expect json.try_decode<Train>(saved) == train
  expect json.try_decode<Train>(saved.replace(`"y":66`, `"y":67`)) is none
}
