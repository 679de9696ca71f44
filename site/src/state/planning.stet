// What the nest's pairs can breed. Nothing here changes the nest.
import worker
import ../rules/aim { aim_for }
import ../rules/cabinet { Habit }
import ../rules/census { Breeder, Census, Survey, census_of, couples_among }
import ./colony
import ./pairing

live breeders = colony.nest.beetles.map(beetle => Breeder {
  id: beetle.id,
  name: beetle.name,
  design: beetle.design,
})

var surveys: List<Survey> = []

// It's none for a moment after the page opens, a beetle joins or a ruby is moved.
pub live census = census_of(@breeders, @surveys)

// Ten beetles make 45 couples, which would hold up the clock if they were surveyed between frames.
task survey_new_couples {
  restart on @breeders

  // The page draws the nest first, and a burst of changes is surveyed once.
  await sleep(20ms)
  couples = couples_among(@breeders)
  @surveys.retain(survey => couples.has(survey.couple))
  missing = couples.filter(couple => not @surveys.any(survey => survey.couple == couple))

  // If no worker can be loaded, the page does the work itself.
  found =
    await all_of(missing, couple => await worker.run(() => Survey(couple)) else Survey(couple))
  @surveys.append(found)
}

fn finished_census() -> Census {
  await until @census is not none
  @census else panic("it has been waited for")
}

// Aims for just this habit, with no picks and the best pair if there is one.
pub fn plan_for(habit: Habit) {
  // This covers setting an aim, choosing a pair and Reset, since it calls all of those.
  claim never uses Storage

  known = await finished_census()
  pairing.reset()
  pairing.set_aim(aim_for(habit))
  if known.matches(aim_for(habit)).first() is some(best) {
    pairing.start_afresh(known.breeders[best.pair.mother].id, known.breeders[best.pair.father].id)
  }
}

// The empty drawers that no pair could fill without this beetle, though one can now.
pub fn drawers_needing(id: Int) -> List<Habit> {
  claim never uses Storage

  known = await finished_census()
  known.habits_needing(id).filter(habit => colony.nest.is_drawer_empty(habit))
}
