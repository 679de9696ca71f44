import json
import ./wheel { Teeth }

fn wheels_of(teeth: [Int; 4]) -> [Wheel; 4] {
  [plain(teeth[0]), plain(teeth[1]), plain(teeth[2]), plain(teeth[3])]
}

fn plain(teeth: Int) -> Wheel { wheel.cut(teeth, [1]) else panic("this wheel can be cut") }

test "small wheels zigzag down the shell" {
  train = fit(:scarab, wheels_of([10, 10, 10, 10])) else panic("these fit")
  axles = train.seats.map(seat => (seat.x, seat.y))
  expect axles == [(0, -254), (60, -174), (0, -94), (60, -14), (0, 66)]
}

test "four of the largest wheels fit in no shell" (shell: Shell) {
  expect fit(shell, wheels_of([28, 28, 28, 28])) is none
}

test "any four wheels of up to 14 teeth fit in every shell" (shell: Shell, sizes: [u8; 4]) {
  teeth = [
    6 + Int(sizes[0] % 9),
    6 + Int(sizes[1] % 9),
    6 + Int(sizes[2] % 9),
    6 + Int(sizes[3] % 9),
  ]
  expect fit(shell, wheels_of(teeth)) is not none
}

test "a fitted train passes a check with a ruler" (shell: Shell, teeth: [Teeth; 4]) {
  train = fit(shell, wheels_of([teeth[0], teeth[1], teeth[2], teeth[3]])) else return
  for at, seat in train.seats {
    past_spine = max(seat.y.abs() - shell.half_spine, 0)
    expect F64(seat.x).hypot(F64(past_spine)) + F64(5 * seat.teeth + 10)
      <= F64(shell.radius) + 0.001
    for before, other in train.seats[..at] {
      gap = F64(seat.x - other.x).hypot(F64(seat.y - other.y)) - F64(5 * (seat.teeth + other.teeth))
      expect if before == at - 1 { gap.abs() < 0.001 } else { gap > 20.0 }
    }
  }
}

test "a saved train is refused if one of its gears has been moved" {
  train = fit(:scarab, wheels_of([10, 10, 10, 10])) else panic("these fit")
  saved = json.encode(train)
  expect json.try_decode<Train>(saved) == train
  expect json.try_decode<Train>(saved.replace(`"y":66`, `"y":67`)) is none
}
