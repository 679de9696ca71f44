import json
import ./figure { figure_of }
import ./helpers { bramble, dozy, filigree, from_father, from_mother, rover, tock }
import ./meeting { Rhythm }
import ./mixture { Source }
import ./route { Route }

fn ticks_of(nest: Nest) -> List<Int> { nest.beetles.map(beetle => Int(beetle.motor.ticks)) }

// This founder, as it is by now.
fn found_in(nest: Nest, founder: Beetle) -> Beetle {
  nest.find(founder.id) else panic("{founder.name} has gone")
}

fn all_but(nest: Nest, founder: Beetle) -> List<Beetle> {
  nest.beetles.filter(beetle => beetle.id != founder.id)
}

test "the founders all have different habits" {
  designs = Nest().beetles.map(beetle => beetle.design)
  shapes = designs.map(design => figure_of(Route(design.gait())).shape)
  expect shapes == [:snowflake, :square, :trefoil, :ribbon, :pinwheel]
  expect filigree.design.rhythm() == Rhythm { first: 132, period: 230 }
  expect rover.design.rhythm() is none
}

test "a beetle that has run down waits, and goes on from the same tick once it's wound" {
  var nest = Nest()
  nest.run(10)
  expect ticks_of(nest) == [310, 40, 100, 110, 200]
  nest.wind([dozy.id])
  nest.run(10)
  expect ticks_of(nest) == [320, 50, 110, 120, 210]
  expect found_in(nest, dozy).motor.spring == full_spring - 20
  nest.oil([dozy.id])
  nest.run(10)
  expect found_in(nest, dozy).motor.spring == full_spring - 30
  expect found_in(nest, filigree).motor == motor.Motor { ticks: 330, spring: 5670, oil: 10_970 }
}

test "a beetle runs ahead only to a tick that it can reach" {
  var nest = Nest()
  nest.run_to(tock.id, 50)
  nest.run_to(filigree.id, 299)
  nest.run_to(dozy.id, 201)
  expect ticks_of(nest) == [300, 50, 90, 100, 200]
}

test "a skip of thousands of ticks is the same as waiting for them" {
  var skipped = Nest(), waited = Nest()
  skipped.run_to(filigree.id, 5300)
  for _ in 0..5000 { waited.run(1) }
  expect found_in(skipped, filigree) == found_in(waited, filigree)
  expect all_but(skipped, filigree) == all_but(Nest(), filigree)
}

test "the last pair can't be retired" {
  var nest = Nest()
  for id in [tock.id, tock.id, 99, filigree.id, dozy.id, bramble.id, rover.id] { nest.retire(id) }
  expect nest.beetles.map(beetle => beetle.name) == ["Bramble", "Rover"]
}

test "a nest reads back as it was saved" { expect read_saved(json.encode(Nest())) == Nest() }

// This was saved before rubies could be moved. It has a clutch and a specimen too.
const old_save: Str = embed "nest_with_fixed_rubies.json"

test "an older save opens with each ruby on its wheel's first peg, from tick 0" {
  nest = read_saved(old_save) else panic("it opens")
  rubies = nest.beetles.map(beetle => beetle.design.train.wheels.map(wheel => wheel.ruby()))
  expect rubies == [[2, 3, 9, 5], [1, 18, 6, 2]]
  expect nest.beetles.all(beetle => beetle.rubies_since == 0)
  expect nest.specimens.size == 1 and hatchlings_of(nest).size == 1
}

test "a save is refused for a ruby that's on no peg" {
  save = json.encode(Nest()).replace(`"ruby_at":0`, `"ruby_at":` + each("-1", "1"))
  expect read_saved(save) is none
}

test "a save is refused for a move on a tick that its beetle hasn't reached" {
  // Tock is the youngest, on tick 30.
  is_read = ["30", "31"].map(tick => {
    read_saved(json.encode(Nest()).replace(`"rubies_since":0`, `"rubies_since":` + tick))
      is not none
  })

  expect is_read == [true, false]
}

test "a save is refused for a count that no tinkerer could reach, and not for one less" {
  var nest = Nest()
  _ = nest.pair(filigree.id, tock.id, Wishes {}, Aim {}, 7)
  (field, count) = each(("ticks", 300), ("next_id", 6), ("generation", 1), ("generation", 2))
  is_read = ["1000000000000000", "1000000000000001"].map(high => {
    named = `"` + field + `":`
    read_saved(json.encode(nest).replace("{named}{count}", "{named}{high}")) is not none
  })

  expect is_read == [true, false]
}

fn hatchlings_of(nest: Nest) -> List<Hatchling> {
  (nest.clutch else panic("there's no clutch")).hatchlings
}

test "pairing takes spring and oil from the parents alone" {
  var nest = Nest()
  expect nest.pair(filigree.id, bramble.id, Wishes {}, Aim {}, 7) is none
  levels = nest.beetles.map(beetle => (Int(beetle.motor.spring), Int(beetle.motor.oil)))
  expect levels == [(4700, 9000), (4800, 9000), (4200, 5000), (4200, 10_000), (0, 0)]
  expect hatchlings_of(nest).size == 3
}

test "a pairing is refused with its reason" {
  var nest = Nest()
  expect nest.pair(filigree.id, filigree.id, Wishes {}, Aim {}, 0) == :no_couple
  expect nest.pair(filigree.id, 99, Wishes {}, Aim {}, 0) == :no_couple
  expect nest.pair(filigree.id, dozy.id, Wishes {}, Aim {}, 0) == :unwound
  nest.wind([dozy.id])
  expect nest.pair(dozy.id, filigree.id, Wishes {}, Aim {}, 0) == :dry
  twice: Source? = Source { parent: :mother, job: :turn }
  expect nest.pair(filigree.id, tock.id, Wishes { wheels: [twice, twice, none, none] }, Aim {}, 0)
    == :nothing_open(:unfair)
}

test "the picks, the fit and the aim are asked about in that order, before spring and oil" {
  var nest = Nest()
  _ = nest.pair(filigree.id, tock.id, Wishes {}, Aim {}, 7)
  (before, star) = (copy nest, Aim { shape: :star })
  (step, turn, wings) = (from_mother(:step), from_mother(:turn), from_mother(:wings))
  refusals = [from_mother(:blink), from_father(:blink), from_father(:step)].map(blink => {
    nest.pair(tock.id, dozy.id, Wishes { wheels: [step, turn, blink, wings] }, star, 0)
  })

  expect refusals == Obstacle.all.map(obstacle => some(Refusal.nothing_open(obstacle)))
  expect nest.pair(tock.id, dozy.id, Wishes {}, Aim { shape: :triangle }, 0) == :unwound
  expect nest == before
}

test "a hatchling can be kept once, and is a generation on from its parents" {
  var nest = Nest()
  _ = nest.pair(filigree.id, tock.id, Wishes {}, Aim {}, 7)
  hatchling = copy hatchlings_of(nest)[1]
  expect nest.keep(hatchling.name) == 6
  expect nest.keep(hatchling.name) is none
  kept = nest.find(6) else panic("it was kept")
  expect kept.design == hatchling.young.design and kept.motor == motor.Motor {}
  expect kept.origin == Origin.bred(mother: "Filigree", father: "Tock") and kept.generation == 2
  _ = nest.pair(bramble.id, 6, Wishes {}, Aim {}, 7)
  expect nest.clutch?.generation == 3
}

test "a full nest takes in nobody" {
  var nest = Nest()
  for seed in 0..5 { expect nest.take_in_stray(seed) == 6 + seed }
  expect nest.take_in_stray(5) is none
  _ = nest.pair(filigree.id, tock.id, Wishes {}, Aim {}, 7)
  expect nest.keep(hatchlings_of(nest)[0].name) is none
}

test "moving a ruby is free, and changes neither the other beetles nor the young" {
  var nest = Nest()
  _ = nest.pair(rover.id, filigree.id, Wishes {}, Aim {}, 7)
  before = copy nest
  nest.move_ruby(rover.id, :step)
  expect found_in(nest, rover).design.train.wheels.map(wheel => wheel.ruby()) == [5, 3, 9, 5]
  expect found_in(nest, rover).motor == found_in(before, rover).motor
    and nest.clutch == before.clutch
  expect all_but(nest, rover) == all_but(before, rover)
}

test "a ruby with no other peg stays put, and so does one on a beetle that has gone" {
  var nest = Nest()
  nest.move_ruby(bramble.id, :wings)
  nest.move_ruby(99, :step)
  expect nest == Nest()
}

// Beetle 6 is bred with Tock's step and wings wheels.
fn nest_with_show_off() -> Nest {
  var nest = Nest()
  wheels = [from_father(:step), none, none, from_father(:wings)]
  _ = nest.pair(filigree.id, tock.id, Wishes { wheels }, Aim {}, 7)
  expect nest.keep(hatchlings_of(nest)[0].name) == 6
  nest
}

// Runs on to this tick, and returns each drawer for rhythm that fills, with the tick that it does.
fn tempos_earned(edit nest: Nest, until: Int) -> List<(Habit, Int)> {
  var earned = List<(Habit, Int)>()
  for tick in nest.beetles[5].motor.ticks..=until {
    nest.run_to(6, tick)
    for specimen in nest.collect_specimens() {
      if specimen.habit is not :walks(_) { earned.push((specimen.habit, tick)) }
    }
  }

  earned
}

test "a Wallflower whose ruby is moved has to flourish after that to be a Show-off" {
  // With its step ruby on tooth 4 of 6 it's a Wallflower on tick 144. With it on tooth 1 it
  // flourishes on 13 and every 24 ticks after that, as it would have on the tick of the move.
  var nest = nest_with_show_off()
  nest.move_ruby(6, :step)
  expect tempos_earned(edit nest, 133) == []
  nest.move_ruby(6, :step)
  expect tempos_earned(edit nest, 400) == [(:show_off, 157)]
}

test "a Show-off whose ruby is moved has its whole wait as a Wallflower still to come" {
  var nest = nest_with_show_off()
  moved_on = each(12, 200)
  expect tempos_earned(edit nest, moved_on).size == if moved_on < 13 { 0 } else { 1 }
  specimens = copy nest.specimens
  nest.move_ruby(6, :step)
  expect tempos_earned(edit nest, 400) == [(:wallflower, moved_on + 6 * 24)]
  expect nest.specimens[..specimens.size] == specimens
}

test "a moved ruby doesn't put off a figure's drawer, or let a founder fill one" {
  var nest = nest_with_show_off()
  figure = copy nest.beetles[5].feats[0]
  nest.run(20)
  for id in [tock.id, 6] { nest.move_ruby(id, :step) }
  expect figure.habit is :walks(_) and nest.beetles[5].feats.has(figure)
  expect found_in(nest, tock).feats == []
}

type Chore = pair(u8, u8) | keep(u8) | stray | retire(u8) | tend | run(u16) | move_ruby(u8, Job)

test "whatever the tinkerer does, no name is shared and the nest can be saved" (
  chores: [Chore; 12],
  seed: u16,
) {
  var nest = Nest()
  for chore in chores {
    ids = nest.beetles.map(beetle => beetle.id)
    match chore {
      :pair(mother, father) => _ =
        nest.pair(ids[Int(mother) % ids.size], ids[Int(father) % ids.size], Wishes {}, Aim {}, seed)
      :keep(at) => if nest.clutch is not none {
        waiting = hatchlings_of(nest)
        _ = nest.keep(waiting[Int(at) % waiting.size].name)
      }
      :stray => _ = nest.take_in_stray(seed)
      :retire(at) => nest.retire(ids[Int(at) % ids.size])
      :tend => {
        nest.wind(ids)
        nest.oil(ids)
      }
      :run(ticks) => nest.run(ticks)
      :move_ruby(at, job) => nest.move_ruby(ids[Int(at) % ids.size], job)
    }

    expect Set.of(nest.beetles.map(beetle => beetle.name)).size == nest.beetles.size
  }

  expect read_saved(json.encode(nest)) == nest
}
