// What every pair in the nest can breed, whatever their picks, spring and oil.
import ./aim { Aim, Tally, aim_for }
import ./beetle { Design }
import ./cabinet { Habit, all_habits }
import ./forecast { Chart, is_open }
import ./mixture { Couple, Mixture, Wishes, all_mixtures }

// How many of a couple's mixtures are open with this aim and no picks.
pub spec fn open_count(couple: Couple, aim: Aim) -> Int {
  opaque

  claim (result > 0) == any mixture: Mixture { is_open(couple, Wishes {}, aim, mixture) }

  all_mixtures().count(mixture => is_open(couple, Wishes {}, aim, mixture))
}

// One couple's counts. They're slow to work out, and stay true for as long as they're kept.
pub type Survey { pub readonly couple: Couple, tally: Tally }
  claim every aim: Aim { @tally.count(aim) == open_count(@couple, aim) }

pub fn Survey.new(couple: Couple) -> Survey {
  claim result.couple == couple

  tally = Chart(couple).tally(Wishes {}, Aim {})
  prove every aim: Aim { tally.count(aim) == open_count(couple, aim) } by {
    prove every mixture: Mixture {
      if is_open(couple, Wishes {}, aim, mixture) { is_open(couple, Wishes {}, Aim {}, mixture) }
    }
  }

  Survey { couple, tally }
}

// The parts of a beetle that don't change as it runs.
pub data Breeder { id: Int, name: Text, design: Design }

// Two places in the tray. The earlier is the mother's.
pub data Pair { mother: Int, father: Int }

// Every pair of so many beetles, in tray order.
fn pairs_among(count: Size) -> List<Pair> {
  claim every pair: Pair { result.has(pair) == (0 <= pair.mother < pair.father < count) }

  var pairs = List<Pair>()
  for mother in 0..count {
    for father in mother + 1..count {
      invariant every pair: Pair {
        pairs.has(pair)
          == (0 <= pair.mother < pair.father < count
            and (pair.mother < mother or (pair.mother == mother and pair.father < father)))
      }

      pairs.push(Pair { mother, father })
    }
  }

  pairs
}

pub fn couple_at(breeders: [Breeder], pair: Pair) -> Couple {
  Couple { mother: breeders[pair.mother].design, father: breeders[pair.father].design }
}

// The couples whose surveys make up a census.
pub fn couples_among(breeders: [Breeder]) -> List<Couple> {
  pairs_among(breeders.size).map(pair => couple_at(breeders, pair))
}

data Entry { pair: Pair, survey: Survey }

// It can't be made with a pair left out, so it never overlooks one.
pub type Census { pub readonly breeders: List<Breeder>, entries: List<Entry> }
  claim every pair: Pair {
    (0 <= pair.mother < pair.father < @breeders.size)
      == any entry in @entries { entry.pair == pair }
  }
  claim every entry in @entries { entry.survey.couple == couple_at(@breeders, entry.pair) }

// Returns none if a couple hasn't been surveyed yet.
pub fn census_of(breeders: [Breeder], surveys: [Survey]) -> Census? {
  claim if result is some(census) { census.breeders == breeders }

  var entries = List<Entry>()
  pairs = pairs_among(breeders.size)
  for at, pair in pairs {
    invariant entries.map(entry => entry.pair) == pairs[..at]

    couple = couple_at(breeders, pair)
    entries.push(Entry { pair, survey: try surveys.first_where(survey => survey.couple == couple) })
  }

  Census { breeders, entries }
}

spec fn can_breed(breeders: [Breeder], pair: Pair, aim: Aim) -> Bool {
  0 <= pair.mother < pair.father < breeders.size and open_count(couple_at(breeders, pair), aim) > 0
}

pub data Match { pair: Pair, open: Int }

// The pairs that can breed this, with the most open mixtures first, and ties in tray order.
pub fn Census.matches(self, aim: Aim) -> List<Match> {
  claim every found: Match {
    result.has(found)
      == (0 <= found.pair.mother < found.pair.father < @breeders.size
        and found.open == open_count(couple_at(@breeders, found.pair), aim)
        and found.open > 0)
  }

  claim every pair: Pair {
    can_breed(@breeders, pair, aim) == any found in result { found.pair == pair }
  }

  claim result.is_empty() == every pair: Pair { not can_breed(@breeders, pair, aim) }
  claim every at in 1..result.size {
    (first, next) = (result[at - 1], result[at])
    (-first.open, first.pair.mother, first.pair.father)
      <= (-next.open, next.pair.mother, next.pair.father)
  }

  all = @entries.map(entry => Match { pair: entry.pair, open: entry.survey.tally.count(aim) })
  var able = all.filter(found => found.open > 0)
  able.sort_by(found => (-found.open, found.pair.mother, found.pair.father))
  able
}

// Whether some pair can breed this, and none could without this beetle.
spec fn is_needed(breeders: [Breeder], id: Int, aim: Aim) -> Bool {
  (any pair: Pair { can_breed(breeders, pair, aim) }) and every pair: Pair {
    if can_breed(breeders, pair, aim) {
      breeders[pair.mother].id == id or breeders[pair.father].id == id
    }
  }
}

pub fn Census.habits_needing(self, id: Int) -> List<Habit> {
  claim every habit: Habit {
    result.has(habit) == is_needed(@breeders, id, aim_for(habit))
  }

  prove every habit: Habit { all_habits.has(habit) }
  all_habits.filter(habit => @needs(id, aim_for(habit)))
}

fn Census.needs(self, id: Int, aim: Aim) -> Bool {
  claim result == is_needed(@breeders, id, aim)

  able = @matches(aim)
  not able.is_empty() and able.all(found => {
    @breeders[found.pair.mother].id == id or @breeders[found.pair.father].id == id
  })
}
