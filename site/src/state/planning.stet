// What the nest's pairs can breed. Nothing here changes the nest.
import worker
import ../rules/census { Breeder, Survey, census_of, couples_among }
import ./colony

live breeders = colony.nest.beetles.map(beetle => Breeder {
  id: beetle.id,
  name: beetle.name,
  design: beetle.design,
})

var surveys: List<Survey> = []

// It's none for a moment after the page opens or a beetle joins.
pub live census = census_of(@breeders, @surveys)

// Ten beetles make 45 couples, which would hold up the clock if they were surveyed between frames.
task survey_new_couples {
  restart on @breeders

  couples = couples_among(@breeders)
  @surveys.retain(survey => couples.has(survey.couple))
  missing = couples.filter(couple => not @surveys.any(survey => survey.couple == couple))

  // If no worker can be loaded, the page does the work itself.
  found =
    await all_of(missing, couple => await worker.run(() => Survey(couple)) else Survey(couple))
  @surveys.append(found)
}
