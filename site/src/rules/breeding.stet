// Draws a clutch of young from a couple.
import random { Rng }
import ./aim { Aim, has_aim }
import ./beetle { Design, Hue }
import ./forecast { Chart, is_open }
import ./mixture { Couple, Mixture, Wishes, follows, gives_none_twice, is_child }
import ./route { walk_alike }
import ./train { Job }

pub const clutch_size = 3

pub data Young { design: Design, mixture: Mixture }

// `misfits` counts the mixtures that were tried first, and that `fit` found no room for.
pub data Brood { young: List<Young> = [], misfits: Int = 0 }

// Whether it's made of its parents' parts, by an open mixture that follows the picks and the aim.
pub spec fn is_fit_to_hatch(young: Young, couple: Couple, wishes: Wishes, aim: Aim) -> Bool {
  is_child(young.design, couple.mother, couple.father)
    and follows(young.design, couple, young.mixture)
    and gives_none_twice(young.mixture)
    and wishes.allow(young.mixture)
    and has_aim(young.design, aim)
    and is_open(couple, wishes, aim, young.mixture)
}

// Twins are two of a clutch that walk alike. There are none, unless Step and Turn were both picked.
pub spec fn has_no_twins(all_young: [Young], wishes: Wishes) -> Bool {
  wishes.wheels is [some(_), some(_), _, _] or every later in 0..all_young.size {
    every earlier in 0..later {
      not walk_alike(all_young[earlier].design.gait(), all_young[later].design.gait())
    }
  }
}

// Whether one of the young walks as this mixture would.
spec fn has_walk_of(all_young: [Young], couple: Couple, mixture: Mixture) -> Bool {
  gait = couple.gait(mixture.wheels[0], mixture.wheels[1], mixture.swivel)
  any young in all_young { walk_alike(young.design.gait(), gait) }
}

// Tries the mixtures that have the aim, in a random order. There are fewer than three young only if
// no more fit that are different.
pub fn breed(chart: Chart, wishes: Wishes, aim: Aim, seed: Int) -> Brood {
  spec couple = chart.couple
  claim result.young.size <= clutch_size
  claim every young in result.young { is_fit_to_hatch(young, couple, wishes, aim) }
  claim result.young.is_empty()
    == every mixture: Mixture { not is_open(couple, wishes, aim, mixture) }
  claim has_no_twins(result.young, wishes)
  claim result.young.size == clutch_size or every mixture: Mixture {
    if is_open(couple, wishes, aim, mixture) { has_walk_of(result.young, couple, mixture) }
  }

  aimed = wishes.mixtures().filter(mixture => aim.is_met_by(chart.traits_of(mixture)))
  var rng = random.new(seed), brood = Brood {}
  order = shuffled(aimed, edit rng)
  prove every mixture: Mixture {
    (order.has(mixture) and chart.fits(mixture)) == is_open(couple, wishes, aim, mixture)
  }

  for at, mixture in order {
    invariant every tried in order[..at] {
      if chart.fits(tried) { has_walk_of(brood.young, couple, tried) }
    }

    if brood.young.size == clutch_size { break }
    design = chart.assemble(mixture, blend(chart.couple, rng.between(10, 90))) else {
      brood.misfits += 1
      continue
    }

    prove is_open(couple, wishes, aim, mixture) and aimed.has(mixture)
    prove is_fit_to_hatch(Young { design, mixture }, couple, wishes, aim)
    if brood.young.any(elder => is_duplicate(elder.design, design, wishes)) { continue }
    brood.young.push(Young { design, mixture })
  }

  brood
}

// Whether a clutch that has the first has no use for the second, which is so if they walk alike.
// Once Step and Turn are both picked, they must also have the same wheel in each of the four jobs,
// down to its ruby. The shell and the color never count.
fn is_duplicate(first: Design, second: Design, wishes: Wishes) -> Bool {
  is_walk_picked =
    wishes.wheels[Int(Job.step)] is not none and wishes.wheels[Int(Job.turn)] is not none
  first.gait().is_like(second.gait())
    and (not is_walk_picked or first.train.wheels == second.train.wheels)
}

// A wheel is this many times as likely to keep its job as to take any one other, so that the young
// take after their parents.
const own_job_weight = 5.0

// Each mixture waits a random time that's shorter the likelier it is, and they leave in that order.
fn shuffled(mixtures: [Mixture], edit rng: Rng) -> List<Mixture> {
  claim every mixture: Mixture { result.has(mixture) == mixtures.has(mixture) }

  var waits = List<(F64, Mixture)>()
  for at, mixture in mixtures {
    invariant waits.map(wait => wait.1) == mixtures[..at]

    kept = Job.all.count(job => mixture.wheels[Int(job)].job == job)
    waits.push((-(1.0 - rng.float()).ln() / own_job_weight.pow(F64(kept)), mixture))
  }

  waits.sort_with((first, second) => first.0 < second.0)
  waits.map(wait => wait.1)
}

// A hue part of the way from the mother's to the father's, by the shorter way round.
fn blend(couple: Couple, percent: Int) -> Hue {
  apart = (couple.father.hue - couple.mother.hue + 180).floor_mod(360) - 180
  (couple.mother.hue + apart * percent / 100).floor_mod(360)
}
