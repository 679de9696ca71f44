// Pairing two beetles: what it costs, when it's refused, and the clutch that it gives.
part of nest

import ../aim { Aim }
import ../breeding { breed }
import ../forecast { Chart, Obstacle, is_reason }
import ../mixture { Couple, Wishes }

// What pairing takes out of each parent.
pub const pairing_spring = 1000
pub const pairing_oil = 2000

pub type Refusal = no_couple | nothing_open(Obstacle) | unwound | dry

// Why these two can't be paired just now, if they can't. The obstacle is the one in their chart,
// which takes too long to work out afresh on every tick.
pub fn Nest.refusal(self, mother_id: Int, father_id: Int, obstacle: Obstacle?) -> Refusal? {
  claim if mother_id != father_id
      and @find(mother_id) is some(mother)
      and @find(father_id) is some(father) {
    has_spring = min(mother.motor.spring, father.motor.spring) >= pairing_spring
    has_oil = min(mother.motor.oil, father.motor.oil) >= pairing_oil
    match result {
      none => obstacle is none and has_spring and has_oil
      some(:nothing_open(reason)) => obstacle == reason
      some(:unwound) => obstacle is none and not has_spring
      some(:dry) => obstacle is none and not has_oil
      some(:no_couple) => false
    }
  } else {
    result == :no_couple
  }

  parents = @beetles.filter(beetle => beetle.id == mother_id or beetle.id == father_id)
  if parents.size != 2 { return :no_couple }
  if obstacle is some(reason) { return :nothing_open(reason) }
  if parents.any(parent => parent.motor.spring < pairing_spring) { return :unwound }
  if parents.any(parent => parent.motor.oil < pairing_oil) { return :dry }
  none
}

// Whether a parent has paid for a pairing, and is otherwise as it was.
spec fn has_paid(before: Beetle, after: Beetle) -> Bool {
  after == Beetle { ..before, motor: after.motor }
    and after.motor.ticks == before.motor.ticks
    and after.motor.spring == before.motor.spring - pairing_spring
    and after.motor.oil == before.motor.oil - pairing_oil
}

spec fn couple_in(nest: Nest, mother_id: Int, father_id: Int) -> Couple? {
  mother = nest.find(mother_id) else return none
  father = nest.find(father_id) else return none
  Couple { mother: mother.design, father: father.design }
}

// Replaces the clutch with a new one. A pairing that's refused costs nothing.
pub fn Nest.pair(
  edit self,
  mother_id: Int,
  father_id: Int,
  wishes: Wishes,
  aim: Aim,
  seed: Int,
) -> Refusal? {
  spec found = couple_in(old self, mother_id, father_id)
  claim if result is not none { identical(self, old self) }
  claim if result is none {
    found is some(couple) and @clutch is some(clutch) and is_sound(clutch, couple, wishes, aim)
  }

  // Only the parents pay.
  claim @beetles.size == old @beetles.size and @specimens == old @specimens
  claim every at, was in old @beetles {
    is_paying = result is none and (was.id == mother_id or was.id == father_id)
    if is_paying { has_paid(was, @beetles[at]) } else { @beetles[at] == was }
  }

  // It's turned down only for a reason that's true, so a couple that's ready hatches if any mixture
  // is open.
  claim if found is none { result == :no_couple }
  claim if found is some(couple) {
    any obstacle: Obstacle? {
      is_reason(couple, wishes, aim, obstacle)
        and result == (old self).refusal(mother_id, father_id, obstacle)
    }
  }

  mother = @find(mother_id) else return :no_couple
  father = @find(father_id) else return :no_couple
  chart = Chart(Couple { mother: mother.design, father: father.design })
  if @refusal(mother_id, father_id, chart.obstacle(wishes, aim)) is some(refusal) { return refusal }

  brood = breed(chart, wishes, aim, seed)
  @clutch = Clutch {
    mother: mother.name,
    father: father.name,
    generation: max(mother.generation, father.generation) + 1,
    hatchlings: named(brood.young, @names_in_use(), seed),
    misfits: brood.misfits,
  }

  for edit beetle in @beetles {
    if beetle.id != mother_id and beetle.id != father_id { continue }
    beetle.motor.spring -= pairing_spring
    beetle.motor.oil -= pairing_oil
  }

  none
}
