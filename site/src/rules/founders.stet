// The five beetles that a new nest starts with. Between them they have every size of swivel.
import ./beetle { Beetle, Design, Hue }
import ./motor { Motor }
import ./route { Swivel }
import ./shell { Shell }
import ./train
import ./wheel { Wheel }

pub fn founders() -> List<Beetle> {
  claim result.size == 5 and every at, founder in result { founder.id == at + 1 }
  claim every founder in result { founder.origin == :founder and founder.feats.is_empty() }

  [
    founder(1, "Filigree", filigree(), Motor { ticks: 300, spring: 5700, oil: 11_000 }),
    founder(2, "Tock", tock(), Motor { ticks: 30, spring: 4800, oil: 9000 }),
    founder(3, "Bramble", bramble(), Motor { ticks: 90, spring: 5200, oil: 7000 }),
    founder(4, "Rover", rover(), Motor { ticks: 100, spring: 4200, oil: 10_000 }),

    // This one has run down, to give a new tinkerer something to mend.
    founder(5, "Dozy", dozy(), Motor { ticks: 200, spring: 0, oil: 0 }),
  ]
}

fn founder(id: Int, name: Str, take design: Design, motor: Motor) -> Beetle {
  Beetle { id, name, design, origin: :founder, motor }
}

fn filigree() -> Design {
  wheels = [cut(10, [2, 8]), cut(14, [5, 14]), cut(19, [4, 7]), cut(23, [17])]
  build(:scarab, wheels, swivel: 5, hue: 175)
}

fn tock() -> Design {
  wheels = [cut(6, [1, 4]), cut(18, [18]), cut(12, [6]), cut(24, [13])]
  build(:ladybird, wheels, swivel: 3, hue: 28)
}

fn bramble() -> Design {
  wheels = [cut(7, [1, 4, 5, 6]), cut(9, [-3, -4, -7, 8]), cut(16, [2, -11]), cut(27, [20])]
  build(:longhorn, wheels, swivel: 2, hue: 310)
}

fn rover() -> Design {
  wheels = [cut(8, [2, 5, 6]), cut(20, [3, 8, -13, -18]), cut(15, [-9]), cut(22, [5, 16])]
  build(:scarab, wheels, swivel: 4, hue: 85)
}

fn dozy() -> Design {
  wheels = [cut(11, [3, 7, 9]), cut(9, [2, 3, 8]), cut(28, [10, 12]), cut(17, [6])]
  build(:ladybird, wheels, swivel: 1, hue: 255)
}

fn cut(teeth: Int, pegged: [Int]) -> Wheel {
  wheel.cut(teeth, pegged) else panic("a founder's wheel can't be cut")
}

fn build(shell: Shell, wheels: [Wheel; 4], swivel: Swivel, hue: Hue) -> Design {
  Design { train: train.fit(shell, wheels) else panic("a founder's gears don't fit"), swivel, hue }
}
