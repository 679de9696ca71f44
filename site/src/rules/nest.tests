import json
import ./figure { figure_of }
import ./meeting { Rhythm }
import ./route { Route }

fn ticks_of(nest: Nest) -> List<Int> { nest.beetles.map(beetle => Int(beetle.motor.ticks)) }

test "the founders all have different habits" {
  designs = Nest().beetles.map(beetle => beetle.design)
  shapes = designs.map(design => figure_of(Route(design.gait())).shape)
  expect shapes == [:snowflake, :square, :trefoil, :ribbon, :pinwheel]
  expect designs[0].rhythm() == Rhythm { first: 132, period: 230 }
  expect designs[3].rhythm() is none
}

test "a beetle that has run down waits, and goes on from the same tick once it's wound" {
  var nest = Nest()
  nest.run(10)
  expect ticks_of(nest) == [310, 40, 100, 110, 200]
  nest.wind([5])
  nest.run(10)
  expect ticks_of(nest) == [320, 50, 110, 120, 210]
  expect nest.beetles[4].motor.spring == full_spring - 20
  nest.oil([5])
  nest.run(10)
  expect nest.beetles[4].motor.spring == full_spring - 30
  expect nest.beetles[0].motor == motor.Motor { ticks: 330, spring: 5670, oil: 10_970 }
}

test "a beetle runs ahead only to a tick that it can reach" {
  var nest = Nest()
  nest.run_to(2, 50)
  nest.run_to(1, 299)
  nest.run_to(5, 201)
  expect ticks_of(nest) == [300, 50, 90, 100, 200]
}

test "the last pair can't be retired" {
  var nest = Nest()
  for id in [2, 2, 99, 1, 5, 3, 4] { nest.retire(id) }
  expect nest.beetles.map(beetle => beetle.name) == ["Bramble", "Rover"]
}

test "a nest reads back as it was saved" {
  expect json.try_decode<Nest>(json.encode(Nest())) == Nest()
}
