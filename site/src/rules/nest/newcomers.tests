import ../helpers { bramble, filigree, hatchlings_of, tock }

test "a hatchling can be kept once, and is a generation on from its parents" {
  var nest = Nest()
  _ = nest.pair(filigree.id, tock.id, Wishes {}, Aim {}, 7)
  hatchling = copy hatchlings_of(nest)[1]
  expect nest.keep(hatchling.name) == 6
  expect nest.keep(hatchling.name) is none
  kept = nest.find(6) else panic("it was kept")
  expect kept.design == hatchling.young.design and kept.motor == motor.Motor {}
  expect kept.origin == Origin.bred(mother: "Filigree", father: "Tock") and kept.generation == 2
  _ = nest.pair(bramble.id, 6, Wishes {}, Aim {}, 7)
  expect nest.clutch?.generation == 3
}

test "a full nest takes in nobody" {
  var nest = Nest()
  for seed in 0..5 { expect nest.take_in_stray(seed) == 6 + seed }
  expect nest.take_in_stray(5) is none
  _ = nest.pair(filigree.id, tock.id, Wishes {}, Aim {}, 7)
  expect nest.keep(hatchlings_of(nest)[0].name) is none
}
