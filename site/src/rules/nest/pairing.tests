import ../helpers { bramble, dozy, filigree, from_father, from_mother, hatchlings_of, tock }
import ../mixture { Source }

test "pairing takes spring and oil from the parents alone" {
  var nest = Nest()
  expect nest.pair(filigree.id, bramble.id, Wishes {}, Aim {}, 7) is none
  levels = nest.beetles.map(beetle => (Int(beetle.motor.spring), Int(beetle.motor.oil)))
  expect levels == [(4700, 9000), (4800, 9000), (4200, 5000), (4200, 10_000), (0, 0)]
  expect hatchlings_of(nest).size == 3
}

test "a pairing is refused with its reason" {
  var nest = Nest()
  expect nest.pair(filigree.id, filigree.id, Wishes {}, Aim {}, 0) == :no_couple
  expect nest.pair(filigree.id, 99, Wishes {}, Aim {}, 0) == :no_couple
  expect nest.pair(filigree.id, dozy.id, Wishes {}, Aim {}, 0) == :unwound
  nest.wind([dozy.id])
  expect nest.pair(dozy.id, filigree.id, Wishes {}, Aim {}, 0) == :dry
  twice: Source? = Source { parent: :mother, job: :turn }
  expect nest.pair(filigree.id, tock.id, Wishes { wheels: [twice, twice, none, none] }, Aim {}, 0)
    == :nothing_open(:unfair)
}

test "the picks, the fit and the aim are asked about in that order, before spring and oil" {
  var nest = Nest()
  _ = nest.pair(filigree.id, tock.id, Wishes {}, Aim {}, 7)
  (before, star) = (copy nest, Aim { shape: :star })
  (step, turn, wings) = (from_mother(:step), from_mother(:turn), from_mother(:wings))
  refusals = [from_mother(:blink), from_father(:blink), from_father(:step)].map(blink => {
    nest.pair(tock.id, dozy.id, Wishes { wheels: [step, turn, blink, wings] }, star, 0)
  })

  expect refusals == Obstacle.all.map(obstacle => some(Refusal.nothing_open(obstacle)))
  expect nest.pair(tock.id, dozy.id, Wishes {}, Aim { shape: :triangle }, 0) == :unwound
  expect nest == before
}
