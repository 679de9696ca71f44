import ./aim { aim_for }
import ./cabinet { all_habits, feats_of }
import ./founders { founders }
import ./helpers {
  bramble, couple_of, dozy, filigree, from_father, from_mother, rover, tock, wheel_of,
}
import ./mixture { Source }
import ./route { Gait }
import ./train
import ./wheel

fn aimless(couple: Couple, wishes: Wishes, seed: Int) -> Brood {
  breed(Chart(couple), wishes, Aim {}, seed)
}

// Whether it steps on each tick, and how far it turns. Two wheels that agree for as many ticks as
// they have teeth between them agree for good.
fn walk_of(gait: Gait) -> List<(Bool, Int)> {
  List.filled_by(2 * wheel.most_teeth, at => {
    (gait.legs.trips_at(at + 1), gait.swing_at(at + 1))
  })
}

fn count_walks(chart: Chart, mixtures: [Mixture]) -> Int {
  gaits = Set.of(mixtures.map(it => chart.couple.gait(it.wheels[0], it.wheels[1], it.swivel)))
  var walks = Set<List<(Bool, Int)>>()
  for gait in gaits { walks.add(walk_of(gait)) }
  walks.size
}

test "there are 1,632 fair ways to share out the wheels" {
  // That's 8·7·6·5 orders, less the 2·24 that take all four from one parent.
  expect Wishes { swivel: :mother, shell: :father }.mixtures().size == 1632
}

test "any two founders have three young, each with its own gait" {
  (mother, father) = (each(0..5), each(0..5))
  couple = couple_of(founders()[mother], founders()[father])
  young = aimless(couple, Wishes {}, mother * 5 + father).young
  expect young.size == 3
  expect Set.of(young.map(it => walk_of(it.design.gait()))).size == 3
}

test "most wheels keep their jobs, and some don't" {
  var kept = 0
  for seed in 0..25 {
    for young in aimless(couple_of(filigree, tock), Wishes {}, seed).young {
      kept += Job.all.count(job => young.mixture.wheels[Int(job)].job == job)
    }
  }

  expect 160 < kept < 240
}

test "young whose walk was picked can still differ in their other wheels" {
  wishes = Wishes { wheels: [from_father(:step), from_mother(:turn), none, none], swivel: :father }
  young = aimless(couple_of(filigree, tock), wishes, 1).young
  expect Set.of(young.map(it => it.design.train.wheels)).size == 3
}

test "picking every part gives just that beetle" {
  wheels = [from_father(:step), from_mother(:turn), from_mother(:step), from_father(:blink)]
  brood = aimless(couple_of(filigree, tock), Wishes { wheels, swivel: :father, shell: :mother }, 1)
  [only] = brood.young else panic("there's one way to do it")
  expect only.design.train.wheels.map(wheel => Int(wheel.teeth)) == [6, 14, 10, 12]
  expect only.design.swivel == 3 and only.design.train.shell == :scarab
}

test "wheels that are too large for either shell give no young" {
  wheels = [from_mother(:wings), from_father(:wings), from_mother(:blink), from_father(:turn)]
  expect aimless(couple_of(filigree, tock), Wishes { wheels }, 1) == Brood { misfits: 4 }
}

test "a wheel can't be given twice, and one parent can't give all four" {
  twice = [from_mother(:step), from_mother(:step), none, none]
  expect Wishes { wheels: twice }.mixtures().is_empty()
  all_hers = [from_mother(:step), from_mother(:turn), from_mother(:blink), from_mother(:wings)]
  expect Wishes { wheels: all_hers }.mixtures().is_empty()
}

test "enamel blends the short way round the color wheel" {
  couple = couple_of(tock, bramble)
  expect (couple.mother.hue, couple.father.hue) == (28, 310)
  expect blend(couple, 50) == 349
}

test "wishes are called fair just when some mixture grants them" (wishes: Wishes) {
  picked = wishes.wheels.filter_map(source => source)
  can_be_fair = Set.of(picked).size == picked.size
    and mixture.Parent.all.all(parent => picked.count(source => source.parent == parent) < 4)
  expect can_be_fair == not wishes.mixtures().is_empty()
  expect can_be_fair == (Chart(couple_of(filigree, tock)).obstacle(wishes, Aim {}) != :unfair)
}

test "no young hatch only if no mixture has room" (sources: [Source; 3]) {
  couple = couple_of(filigree, dozy)
  wishes = Wishes { wheels: [sources[0], none, sources[1], sources[2]] }
  has_room = wishes.mixtures().any(mixture => {
    wheels: [wheel.Wheel; 4] = [
      couple.wheel(mixture.wheels[0]),
      couple.wheel(mixture.wheels[1]),
      couple.wheel(mixture.wheels[2]),
      couple.wheel(mixture.wheels[3]),
    ]
    train.fit(couple.of(mixture.shell).train.shell, wheels) is not none
  })

  expect aimless(couple, wishes, 1).young.is_empty() == not has_room
}

test "young that were aimed for have the habit, and there are some whenever any is open" {
  chart = Chart(couple_of(each(filigree, rover), each(tock, bramble, dozy)))
  for seed, aimed in all_habits {
    open = chart.open(Wishes {}, aim_for(aimed))
    young = breed(chart, Wishes {}, aim_for(aimed), seed).young
    expect young.all(
      it => open.has(it.mixture) and feats_of(it.design).any(feat => feat.habit == aimed)
    )

    // As without an aim, there's one for each way of walking, up to three.
    expect young.size == min(count_walks(chart, open), 3)
  }
}

test "wheels that only look different give one walk, whether they step or steer" {
  // These all trip on every third tick, and only the last steers another way.
  wheels: [wheel.Wheel; 4] = [
    wheel_of(6, [1, 4]),
    wheel_of(9, [7, 1, 4]),
    wheel_of(12, [1, 4, 7, 10]),
    wheel_of(6, [1, -4]),
  ]
  design = Design { train: train.fit(:scarab, wheels) else panic("these fit"), swivel: 3, hue: 0 }
  (swivel, walks) = each((3, 2), (2, 3))
  chart = Chart(Couple { mother: design, father: Design { ..design, swivel } })
  young = breed(chart, Wishes {}, Aim {}, each(0..3)).young
  expect young.size == walks and count_walks(chart, young.map(it => it.mixture)) == walks
}

test "a moved ruby is inherited, but doesn't make another way of walking" {
  // The parents are alike but for one ruby, so their step wheels give the same walk.
  var couple = couple_of(tock, tock)
  couple.father.train.move_ruby(:step)
  wheels = [none, from_father(:turn), from_mother(:blink), from_mother(:wings)]
  chart = Chart(couple)
  for seed in 0..10 {
    young = breed(chart, Wishes { wheels }, Aim {}, seed).young
    expect young.count(it => it.mixture.wheels[0].job == :step) == 1
  }

  // It keeps its place in another job too.
  picked = Wishes { wheels: [none, from_father(:step), none, none] }
  expect aimless(couple, picked, 1).young.map(it => it.design.train.wheel(:turn).ruby())
    == [4, 4, 4]
}
