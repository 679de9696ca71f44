import ./beetle { Beetle, Design }
import ./clutch { Hatchling }
import ./founders { founders }
import ./mixture { Couple, Source }
import ./nest { Nest }
import ./route { Gait, Swivel }
import ./train { Job }
import ./wheel { Wheel }

fn founder(name: Str) -> Beetle {
  founders().first_where(it => it.name == name) else panic("no founder is called {name}")
}

// The founders, as they are in a new nest.
pub const filigree = founder("Filigree")
pub const tock = founder("Tock")
pub const bramble = founder("Bramble")
pub const rover = founder("Rover")
pub const dozy = founder("Dozy")

pub fn founders_designs() -> List<Design> { founders().map(founder => founder.design) }

// This founder, as it is by now.
pub fn found_in(nest: Nest, founder: Beetle) -> Beetle {
  nest.find(founder.id) else panic("{founder.name} has gone")
}

pub fn couple_of(mother: Beetle, father: Beetle) -> Couple {
  Couple { mother: mother.design, father: father.design }
}

pub fn wheel_of(teeth: Int, pegged: [Int]) -> Wheel {
  wheel.cut(teeth, pegged) else panic("this wheel can't be cut")
}

pub fn gait_of(legs: Wheel, steering: Wheel, swivel: Swivel) -> Gait {
  Gait { legs, steering, swivel }
}

// Its rubies are on tooth 4 of 6 and tooth 6 of 8. Neither is its wheel's lowest, highest or last
// peg, and the other pegs meet on other ticks. It comes home, so it stays on one sheet of paper.
pub fn many_pegged() -> Design {
  wheels = [
    wheel_of(6, [4, 1, 5]),
    wheel_of(9, [2, -7, 9]),
    wheel_of(7, [7]),
    wheel_of(8, [6, 8, 3]),
  ]
  Design { train: train.fit(:scarab, wheels) else panic("these fit"), swivel: 2, hue: 0 }
}

pub fn from_mother(job: Job) -> Source? { Source { parent: :mother, job } }
pub fn from_father(job: Job) -> Source? { Source { parent: :father, job } }

pub fn hatchlings_of(nest: Nest) -> List<Hatchling> {
  (nest.clutch else panic("there's no clutch")).hatchlings
}
