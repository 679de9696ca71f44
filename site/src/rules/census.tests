import ./helpers { bramble, dozy, filigree, founders_designs, rover, tock }
import ./stray { stray_design }

fn census_with(designs: [Design]) -> Census {
  breeders =
    List.filled_by(designs.size, at => Breeder { id: at + 1, name: "", design: designs[at] })
  census_of(breeders, couples_among(breeders).map(couple => Survey(couple)))
    else panic("every couple was surveyed")
}

// The mother's id, the father's id and the count of each pair that can breed this.
fn listed(census: Census, aim: Aim) -> List<(Int, Int, Int)> {
  ids = census.breeders.map(breeder => breeder.id)
  census.matches(aim).map(found => (ids[found.pair.mother], ids[found.pair.father], found.open))
}

test "the founders' pairs are listed with the most first, and ties in tray order" {
  census = census_with(founders_designs())
  expect listed(census, Aim { shape: :star })
    == [(filigree.id, tock.id, 185), (filigree.id, rover.id, 154), (filigree.id, bramble.id, 21)]
  expect listed(census, Aim { shape: :hexagon, tempo: :comet }) == [
    (filigree.id, tock.id, 8),
    (tock.id, dozy.id, 8),
    (bramble.id, rover.id, 3),
    (bramble.id, dozy.id, 3),
  ]
  expect listed(census, Aim { shape: :ring, tempo: :comet }) == []
}

test "a tie goes by the earlier beetle before the later, and identical parents are listed apart" {
  pairs = listed(census_with(List.filled(4, tock.design)), Aim {}).map(it => (it.0, it.1))
  expect pairs == [(1, 2), (1, 3), (1, 4), (2, 3), (2, 4), (3, 4)]
}

test "there's no census while a couple is still to be surveyed" {
  breeders = copy census_with(founders_designs()[..3]).breeders
  var surveys = couples_among(breeders).map(couple => Survey(couple))
  _ = surveys.remove(each(0..3))
  expect census_of(breeders, surveys) is none
}

test "only Filigree's and Dozy's leaving would put a habit out of reach" {
  census = census_with(founders_designs())
  expect census.habits_needing(filigree.id) == [Habit.walks(:star)]
  expect census.habits_needing(dozy.id) == [Habit.walks(:ring)]
  expect [tock, bramble, rover].all(it => census.habits_needing(it.id).is_empty())
}

test "the habits that need a beetle are those that a census without it has lost" {
  seed = each(0..4)
  designs = List.filled_by(3 + seed % 2, at => stray_design(10 * seed + at))
  now = census_with(designs)
  for at in 0..designs.size {
    without = census_with(designs[..at] + designs[at + 1..])
    expect now.habits_needing(at + 1) == all_habits.filter(habit => {
      not now.matches(aim_for(habit)).is_empty() and without.matches(aim_for(habit)).is_empty()
    })
  }
}
