import ./aim { aim_for }
import ./cabinet { Habit, all_habits, all_tempos, feats_of }
import ./helpers { couple_of, filigree, from_father, from_mother, tock }
import ./stray { stray_design }

test "Filigree and Tock have 4,832 open mixtures, whichever is the mother" {
  tally = Chart(each(couple_of(filigree, tock), couple_of(tock, filigree))).tally(Wishes {}, Aim {})
  figures = [Shape.star, Shape.square, Shape.hexagon, Shape.ring]
  expect tally.count(Aim {}) == 4832
  expect figures.map(shape => tally.count(Aim { shape })) == [185, 232, 34, 0]
  expect all_tempos.map(tempo => tally.count(Aim { tempo })) == [148, 378, 1706]
  expect tally.count(Aim { shape: :hexagon, tempo: :comet }) == 8
}

// The slow way: builds every young that follows the picks, and asks the cabinet for its habits.
fn habits_of_all_young(couple: Couple, wishes: Wishes) -> List<List<Habit>> {
  wishes.mixtures().filter_map(mixture => {
    feats_of(try couple.assemble(mixture, 0)).map(feat => feat.habit)
  })
}

test "the counts are those of building each young and looking at it" {
  set_time_limit(120s)
  seed = each(0..6)
  couple = Couple { mother: stray_design(seed), father: stray_design(seed / 2 + 3) }
  wishes = Wishes {
    wheels: [none, none, [from_mother(:wings), from_father(:step)][seed % 2], none],
  }

  (chart, young) = (Chart(couple), habits_of_all_young(couple, wishes))
  expect chart.open(wishes, Aim {}).size == young.size > 0
  for aimed in all_habits {
    tally = chart.tally(wishes, aim_for(aimed))
    for habit in all_habits {
      expect tally.count(aim_for(habit)) == young.count(it => it.has(aimed) and it.has(habit))
    }
  }
}

test "mixtures count separately, even if the parents are just alike" {
  wheels = [from_mother(:step), from_father(:turn), from_mother(:blink), none]

  // The ruby on Tock's step wheel meets that on either wings wheel, and on the other step wheel.
  // Each of those three can have either swivel and either shell.
  expect Chart(couple_of(tock, tock)).open(Wishes { wheels }, Aim { tempo: :show_off }).size == 12
}

test "swapping mother and father changes no count" {
  seed = each(0..6)
  (first, second) = (stray_design(seed), stray_design(seed + 50))
  expect Chart(Couple { mother: first, father: second }).tally(Wishes {}, Aim {})
    == Chart(Couple { mother: second, father: first }).tally(Wishes {}, Aim {})
}
