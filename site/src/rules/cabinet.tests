import ./helpers { filigree, founders_designs, rover, tock }
import ./mixture { Couple, Wishes }

test "a feat falls due once the figure is drawn or the flourish is seen" {
  expect feats_of(filigree.design) == [Feat { habit: :walks(:snowflake), tick: 418 }]
  expect feats_of(tock.design)
    == [Feat { habit: :walks(:square), tick: 70 }, Feat { habit: :show_off, tick: 13 }]
  expect feats_of(rover.design)[1] == Feat { habit: :wallflower, tick: 8 * 22 }
}

test "every drawer can be filled by the founders' own young" {
  set_time_limit(120s)
  designs = founders_designs()
  mixtures = Wishes {}.mixtures()
  var found = Set<Habit>(), tried = Set<(route.Gait, wheel.Wheel)>()
  for at, mother in designs {
    for father in designs[..at] {
      for mixture in mixtures {
        young = Couple { mother, father }.assemble(mixture, 0) else continue
        parts_that_matter = (young.gait(), copy young.train.wheel(:wings))
        if tried.has(parts_that_matter) { continue }
        tried.add(parts_that_matter)
        for feat in feats_of(young) { found.add(feat.habit) }
      }
    }
  }

  expect all_habits.filter(habit => not found.has(habit)) == []
}

test "a tempo changes at just the periods that the cabinet gives" {
  tempos = [24, 25, 399, 400].map(period => tempo_of(Rhythm { first: 1, period }))
  expect tempos == [some(:show_off), none, none, some(:comet)]
}
