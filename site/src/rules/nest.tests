import ./figure { figure_of }
import ./helpers { bramble, dozy, filigree, found_in, hatchlings_of, rover, tock }
import ./meeting { Rhythm }
import ./route { Route }

fn ticks_of(nest: Nest) -> List<Int> { nest.beetles.map(beetle => Int(beetle.motor.ticks)) }

fn all_but(nest: Nest, founder: Beetle) -> List<Beetle> {
  nest.beetles.filter(beetle => beetle.id != founder.id)
}

test "the founders all have different habits" {
  designs = Nest().beetles.map(beetle => beetle.design)
  shapes = designs.map(design => figure_of(Route(design.gait())).shape)
  expect shapes == [:snowflake, :square, :trefoil, :ribbon, :pinwheel]
  expect filigree.design.rhythm() == Rhythm { first: 132, period: 230 }
  expect rover.design.rhythm() is none
}

test "a beetle that has run down waits, and goes on from the same tick once it's wound" {
  var nest = Nest()
  nest.run(10)
  expect ticks_of(nest) == [310, 40, 100, 110, 200]
  nest.wind([dozy.id])
  nest.run(10)
  expect ticks_of(nest) == [320, 50, 110, 120, 210]
  expect found_in(nest, dozy).motor.spring == full_spring - 20
  nest.oil([dozy.id])
  nest.run(10)
  expect found_in(nest, dozy).motor.spring == full_spring - 30
  expect found_in(nest, filigree).motor == motor.Motor { ticks: 330, spring: 5670, oil: 10_970 }
}

test "a beetle runs ahead only to a tick that it can reach" {
  var nest = Nest()
  nest.run_to(tock.id, 50)
  nest.run_to(filigree.id, 299)
  nest.run_to(dozy.id, 201)
  expect ticks_of(nest) == [300, 50, 90, 100, 200]
}

test "a skip of thousands of ticks is the same as waiting for them" {
  var skipped = Nest(), waited = Nest()
  skipped.run_to(filigree.id, 5300)
  for _ in 0..5000 { waited.run(1) }
  expect found_in(skipped, filigree) == found_in(waited, filigree)
  expect all_but(skipped, filigree) == all_but(Nest(), filigree)
}

test "the last pair can't be retired" {
  var nest = Nest()
  for id in [tock.id, tock.id, 99, filigree.id, dozy.id, bramble.id, rover.id] { nest.retire(id) }
  expect nest.beetles.map(beetle => beetle.name) == ["Bramble", "Rover"]
}

test "moving a ruby is free, and changes neither the other beetles nor the young" {
  var nest = Nest()
  _ = nest.pair(rover.id, filigree.id, Wishes {}, Aim {}, 7)
  before = copy nest
  nest.move_ruby(rover.id, :step)
  expect found_in(nest, rover).design.train.wheels.map(wheel => wheel.ruby()) == [5, 3, 9, 5]
  expect found_in(nest, rover).motor == found_in(before, rover).motor
    and nest.clutch == before.clutch
  expect all_but(nest, rover) == all_but(before, rover)
}

test "a ruby with no other peg stays put, and so does one on a beetle that has gone" {
  var nest = Nest()
  nest.move_ruby(bramble.id, :wings)
  nest.move_ruby(99, :step)
  expect nest == Nest()
}

type Chore = pair(u8, u8) | keep(u8) | stray | retire(u8) | tend | run(u16) | move_ruby(u8, Job)

test "whatever the tinkerer does, no name is shared and the nest can be saved" (
  chores: [Chore; 12],
  seed: u16,
) {
  var nest = Nest()
  for chore in chores {
    ids = nest.beetles.map(beetle => beetle.id)
    match chore {
      :pair(mother, father) => _ =
        nest.pair(ids[Int(mother) % ids.size], ids[Int(father) % ids.size], Wishes {}, Aim {}, seed)
      :keep(at) => if nest.clutch is not none {
        waiting = hatchlings_of(nest)
        _ = nest.keep(waiting[Int(at) % waiting.size].name)
      }
      :stray => _ = nest.take_in_stray(seed)
      :retire(at) => nest.retire(ids[Int(at) % ids.size])
      :tend => {
        nest.wind(ids)
        nest.oil(ids)
      }
      :run(ticks) => nest.run(ticks)
      :move_ruby(at, job) => nest.move_ruby(ids[Int(at) % ids.size], job)
    }

    expect Set.of(nest.beetles.map(beetle => beetle.name)).size == nest.beetles.size
  }

  expect read_saved(json.encode(nest)) == nest
}
