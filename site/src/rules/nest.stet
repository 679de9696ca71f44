// The colony, and the things that a tinkerer can do to it.
import json { Json }
import random
import ./aim { Aim }
import ./beetle { Beetle, Design, Origin }
import ./breeding { Young, breed, has_no_twins, is_fit_to_hatch }
import ./cabinet { Feat, Habit, Specimen, feats_of, is_true_feat }
import ./forecast { Chart, Obstacle, is_reason }
import ./founders { founders }
import ./mixture { Couple, Wishes }
import ./motor { Motor, full_oil, full_spring }
import ./names { unused_name }
import ./stray { stray_design }
import ./train { Job }
import ./wheel { has_ruby_moved }

pub const compartments = 10

// There's always a pair left to breed from.
pub const fewest_beetles = 2

// What pairing takes out of each parent.
pub const pairing_spring = 1000
pub const pairing_oil = 2000

// `kept_as` is the id that it was given, once it has been moved into the nest.
pub data Hatchling { name: Text, young: Young, kept_as: Int? = none }

pub data Clutch {
  mother: Text,
  father: Text,
  generation: Int,
  hatchlings: List<Hatchling>,
  misfits: Int,
}

pub type Refusal = no_couple | nothing_open(Obstacle) | unwound | dry

pub type Nest {
  pub readonly beetles: List<Beetle>,
  pub readonly clutch: Clutch? = none,
  pub readonly specimens: List<Specimen> = [],
  next_id: Int,
}
  claim fewest_beetles <= @beetles.size <= compartments
  claim every beetle in @beetles { beetle.id < @next_id }
  // allow(slow-guard): there are at most ten beetles.
  claim every later in 0..@beetles.size {
    every earlier in 0..later { @beetles[earlier].id != @beetles[later].id }
  }
  // These hold for any change, and are proved without being asked of a saved nest as it's read.
  claim every pub method { only_young_are_bred(old self, self) }
  claim every pub method { dates_new_gears(old @beetles, @beetles) }
  claim every pub method {
    if have_true_feats(old @beetles) {
      have_true_feats(@beetles) and fills_drawers_fairly(old self, self)
    }
  }

pub Nest is Json

// Whether each beetle that's marked as bred was so already, or has come from the clutch.
spec fn only_young_are_bred(before: Nest, after: Nest) -> Bool {
  every beetle in after.beetles {
    if beetle.origin is :bred(_, _) {
      before.beetles.any(was => was.id == beetle.id and was.origin == beetle.origin)
        or (before.clutch is some(clutch)
          and clutch.hatchlings.any(it => it.young.design == beetle.design))
    }
  }
}

// Whether each beetle whose gears have changed has noted the tick, so that nothing that it did
// before then can be put down to them.
spec fn dates_new_gears(before: [Beetle], after: [Beetle]) -> Bool {
  every beetle in after {
    beetle.rubies_since == beetle.motor.ticks or any was in before {
      (was.id, was.design, was.rubies_since) == (beetle.id, beetle.design, beetle.rubies_since)
    }
  }
}

// Whether each bred beetle has all of its own feats and no others, and the rest have none.
spec fn have_true_feats(beetles: [Beetle]) -> Bool {
  every beetle in beetles {
    every feat: Feat {
      beetle.feats.has(feat)
        == (beetle.origin is :bred(_, _) and is_true_feat(beetle.design, beetle.rubies_since, feat))
    }
  }
}

// Whether each new specimen is of a beetle that was bred here, has that habit, and has shown it.
spec fn fills_drawers_fairly(before: Nest, after: Nest) -> Bool {
  every specimen in after.specimens {
    before.specimens.has(specimen) or any beetle in after.beetles {
      beetle.origin is :bred(_, _)
        and (specimen.name, specimen.design) == (beetle.name, beetle.design)
        and any feat in beetle.feats {
          feat.habit == specimen.habit
            and is_true_feat(beetle.design, beetle.rubies_since, feat)
            and feat.tick <= beetle.motor.ticks
        }
    }
  }
}

pub fn Nest.new() -> Nest {
  claim result.clutch is none and result.specimens.is_empty() and have_true_feats(result.beetles)
  claim every beetle in result.beetles { beetle.origin == :founder }

  Nest { beetles: founders(), next_id: 6 }
}

// It would take 200,000 years at full speed to count this many ticks.
const highest_saved_count = 1_000_000_000_000_000

// Returns none if the save is damaged, which includes a count that could overflow as it goes on.
pub fn read_saved(text: Str) -> Nest? {
  nest = try json.try_decode<Nest>(text)
  var counts: List<Int> = [nest.next_id]
  if nest.clutch is some(clutch) { counts.push(clutch.generation) }
  for beetle in nest.beetles { counts.extend([beetle.generation, beetle.motor.ticks]) }

  // A move that was still to come would hide the flourishes before it.
  if nest.beetles.any(beetle => beetle.rubies_since > beetle.motor.ticks) { return none }

  if counts.any(count => count > highest_saved_count) { none } else { nest }
}

pub fn Nest.find(self, id: Int) -> Beetle? {
  claim every beetle in @beetles { (result == beetle) == (beetle.id == id) }
  claim if result is some(found) { @beetles.has(found) }

  @beetles.first_where(beetle => beetle.id == id)
}

pub fn Nest.is_full(self) -> Bool { @beetles.size == compartments }

pub fn Nest.can_retire(self) -> Bool { @beetles.size > fewest_beetles }

// Whether the young that are waiting and the specimens in the cabinet are as they were.
spec fn keep_shelves(before: Nest, after: Nest) -> Bool {
  after.clutch == before.clutch and after.specimens == before.specimens
}

pub fn Nest.run(edit self, ticks: Size) {
  claim keep_shelves(old self, self)
  claim @beetles.size == old @beetles.size
  claim every at, was in old @beetles {
    @beetles[at] == Beetle { ..was, motor: was.motor.after(ticks) }
  }

  for edit beetle in @beetles { beetle.motor = beetle.motor.after(ticks) }
}

pub fn Nest.wind(edit self, ids: [Int]) {
  claim keep_shelves(old self, self)
  claim @beetles.size == old @beetles.size
  claim every at, was in old @beetles {
    wound = Beetle { ..was, motor: Motor { ..was.motor, spring: full_spring } }
    @beetles[at] == if ids.has(was.id) { wound } else { was }
  }

  for edit beetle in @beetles {
    if ids.has(beetle.id) { beetle.motor.spring = full_spring }
  }
}

pub fn Nest.oil(edit self, ids: [Int]) {
  claim keep_shelves(old self, self)
  claim @beetles.size == old @beetles.size
  claim every at, was in old @beetles {
    oiled = Beetle { ..was, motor: Motor { ..was.motor, oil: full_oil } }
    @beetles[at] == if ids.has(was.id) { oiled } else { was }
  }

  for edit beetle in @beetles {
    if ids.has(beetle.id) { beetle.motor.oil = full_oil }
  }
}

// Runs one beetle ahead to this tick. It stays where it is if it has already passed the tick, or
// would run down on the way.
pub fn Nest.run_to(edit self, id: Int, tick: Int) {
  claim keep_shelves(old self, self)
  claim @beetles.size == old @beetles.size
  claim every at, was in old @beetles {
    is_moved = was.id == id and 0 <= tick - was.motor.ticks <= was.motor.range()
    if is_moved { @beetles[at].motor.ticks == tick } else { @beetles[at] == was }
  }

  // A skip does nothing to a beetle that waiting for those ticks wouldn't.
  claim every at, was in old @beetles {
    skipped = @beetles[at].motor.ticks - was.motor.ticks
    skipped >= 0 and @beetles[at] == Beetle { ..was, motor: was.motor.after(skipped) }
  }

  for edit beetle in @beetles {
    ahead = tick - beetle.motor.ticks
    if beetle.id == id and 0 <= ahead <= beetle.motor.range() {
      beetle.motor = beetle.motor.after(ahead)
    }
  }
}

// Whether the ruby on this job's wheel has moved on, and every other part is as it was.
spec fn has_moved_just(job: Job, before: Design, after: Design) -> Bool {
  after == Design { ..before, train: after.train }
    and (after.train.shell, after.train.seats) == (before.train.shell, before.train.seats)
    and every at, was in before.train.wheels {
      wheel = after.train.wheels[at]
      if at == Int(job) { has_ruby_moved(was, wheel) } else { wheel == was }
    }
}

// Moves the ruby on one of a beetle's wheels to the next peg, if that wheel has another.
pub fn Nest.move_ruby(edit self, id: Int, job: Job) {
  claim keep_shelves(old self, self)
  claim @beetles.size == old @beetles.size
  claim every at, was in old @beetles {
    now = @beetles[at]
    if was.id == id and was.design.train.wheels[Int(job)].pegs.size > 1 {
      has_moved_just(job, was.design, now.design)
        and now
          == Beetle { ..was, design: now.design, feats: now.feats, rubies_since: was.motor.ticks }
    } else {
      now == was
    }
  }

  // No beetle steps, turns, blinks or opens its wings on other ticks, or steers another way.
  claim every at, was in old @beetles {
    every lever in 0..4 {
      every tick: Int {
        wheel.peg_under_lever(@beetles[at].design.train.wheels[lever], tick)
          == wheel.peg_under_lever(was.design.train.wheels[lever], tick)
      }
    }
  }

  // A move can't earn a drawer for flourishes, or a want of them, that were never seen.
  claim every at, was in old @beetles {
    every feat in @beetles[at].feats {
      was.feats.has(feat) or feat.habit is :walks(_) or feat.tick > was.motor.ticks
    }
  }

  at = @beetles.find_where(beetle => beetle.id == id) else return
  edit beetle = @beetles[at]
  if not beetle.design.train.wheel(job).can_move_ruby() { return }
  beetle.design.train.move_ruby(job)
  beetle.rubies_since = beetle.motor.ticks
  if beetle.origin is :bred(_, _) { beetle.feats = feats_of(beetle.design, beetle.rubies_since) }
}

pub fn Nest.retire(edit self, id: Int) {
  claim keep_shelves(old self, self)

  // Those that stay are just as they were, and only the one that was named can leave.
  claim every beetle in @beetles { (old @beetles).has(beetle) }
  claim every was in old @beetles {
    @beetles.has(was) == (was.id != id or old @beetles.size == fewest_beetles)
  }

  if not @can_retire() { return }
  at = @beetles.find_where(beetle => beetle.id == id) else return
  _ = @beetles.remove(at)
}

// Why these two can't be paired just now, if they can't. The obstacle is the one in their chart,
// which takes too long to work out afresh on every tick.
pub fn Nest.refusal(self, mother_id: Int, father_id: Int, obstacle: Obstacle?) -> Refusal? {
  claim if mother_id != father_id
      and @find(mother_id) is some(mother)
      and @find(father_id) is some(father) {
    has_spring = min(mother.motor.spring, father.motor.spring) >= pairing_spring
    has_oil = min(mother.motor.oil, father.motor.oil) >= pairing_oil
    match result {
      none => obstacle is none and has_spring and has_oil
      some(:nothing_open(reason)) => obstacle == reason
      some(:unwound) => obstacle is none and not has_spring
      some(:dry) => obstacle is none and not has_oil
      some(:no_couple) => false
    }
  } else {
    result == :no_couple
  }

  parents = @beetles.filter(beetle => beetle.id == mother_id or beetle.id == father_id)
  if parents.size != 2 { return :no_couple }
  if obstacle is some(reason) { return :nothing_open(reason) }
  if parents.any(parent => parent.motor.spring < pairing_spring) { return :unwound }
  if parents.any(parent => parent.motor.oil < pairing_oil) { return :dry }
  none
}

// Whether a parent has paid for a pairing, and is otherwise as it was.
spec fn has_paid(before: Beetle, after: Beetle) -> Bool {
  after == Beetle { ..before, motor: after.motor }
    and after.motor.ticks == before.motor.ticks
    and after.motor.spring == before.motor.spring - pairing_spring
    and after.motor.oil == before.motor.oil - pairing_oil
}

spec fn couple_in(nest: Nest, mother_id: Int, father_id: Int) -> Couple? {
  mother = nest.find(mother_id) else return none
  father = nest.find(father_id) else return none
  Couple { mother: mother.design, father: father.design }
}

// Whether there are some young, all of them as the tinkerer asked, and no twins.
spec fn is_sound(clutch: Clutch, couple: Couple, wishes: Wishes, aim: Aim) -> Bool {
  clutch.hatchlings.size > 0
    and has_no_twins(clutch.hatchlings.map(it => it.young), wishes)
    and every hatchling in clutch.hatchlings {
      is_fit_to_hatch(hatchling.young, couple, wishes, aim)
    }
}

// Replaces the clutch with a new one. A pairing that's refused costs nothing.
pub fn Nest.pair(
  edit self,
  mother_id: Int,
  father_id: Int,
  wishes: Wishes,
  aim: Aim,
  seed: Int,
) -> Refusal? {
  spec found = couple_in(old self, mother_id, father_id)
  claim if result is not none { identical(self, old self) }
  claim if result is none {
    found is some(couple) and @clutch is some(clutch) and is_sound(clutch, couple, wishes, aim)
  }

  // Only the parents pay.
  claim @beetles.size == old @beetles.size and @specimens == old @specimens
  claim every at, was in old @beetles {
    is_paying = result is none and (was.id == mother_id or was.id == father_id)
    if is_paying { has_paid(was, @beetles[at]) } else { @beetles[at] == was }
  }

  // It's turned down only for a reason that's true, so a couple that's ready hatches if any mixture
  // is open.
  claim if found is none { result == :no_couple }
  claim if found is some(couple) {
    any obstacle: Obstacle? {
      is_reason(couple, wishes, aim, obstacle)
        and result == (old self).refusal(mother_id, father_id, obstacle)
    }
  }

  mother = @find(mother_id) else return :no_couple
  father = @find(father_id) else return :no_couple
  chart = Chart(Couple { mother: mother.design, father: father.design })
  if @refusal(mother_id, father_id, chart.obstacle(wishes, aim)) is some(refusal) { return refusal }

  brood = breed(chart, wishes, aim, seed)
  @clutch = Clutch {
    mother: mother.name,
    father: father.name,
    generation: max(mother.generation, father.generation) + 1,
    hatchlings: named(brood.young, @names_in_use(), seed),
    misfits: brood.misfits,
  }

  for edit beetle in @beetles {
    if beetle.id != mother_id and beetle.id != father_id { continue }
    beetle.motor.spring -= pairing_spring
    beetle.motor.oil -= pairing_oil
  }

  none
}

fn named(all_young: [Young], take taken: List<Text>, seed: Int) -> List<Hatchling> {
  claim result.size == all_young.size
  claim every at, hatchling in result { hatchling.young == all_young[at] }

  var rng = random.new(seed), hatchlings = List<Hatchling>()
  for young in all_young {
    name = unused_name(rng.below(1000), taken)
    taken.push(name)
    hatchlings.push(Hatchling { name, young })
  }

  hatchlings
}

fn Nest.names_in_use(self) -> List<Text> {
  waiting = if @clutch is some(clutch) {
    clutch.hatchlings.map(it => it.name)
  } else {
    List<Text>()
  }

  @beetles.map(beetle => beetle.name) + waiting
}

// Whether there's one more beetle, wound and oiled on its tick 0, and the rest are as they were.
spec fn has_joined(before: [Beetle], after: [Beetle], id: Int) -> Bool {
  after.size == before.size + 1
    and after[..before.size] == before
    and after[before.size].id == id
    and after[before.size].motor == Motor { ticks: 0, spring: full_spring, oil: full_oil }
}

// Moves a hatchling into the nest, wound and oiled, and returns its id.
pub fn Nest.keep(edit self, name: Str) -> Int? {
  // One that's waiting is turned away only by a full nest.
  spec is_waiting = old @clutch is some(clutch)
    and any hatchling in clutch.hatchlings { hatchling.name == name and hatchling.kept_as is none }
  claim (result is not none) == (is_waiting and old @beetles.size < compartments)
  claim if result is none { identical(self, old self) }
  claim if result is some(id) { has_joined(old @beetles, @beetles, id) }
  claim if result is not none { @beetles.last()?.origin is some(:bred(_, _)) }
  claim @specimens == old @specimens

  // Just the one that has moved is marked as kept, so it can't be had twice, and the rest still
  // can.
  claim if result is some(id) {
    old @clutch is some(before) and @clutch is some(after) and any at, was in before.hatchlings {
      was.name == name
        and was.kept_as is none
        and @beetles.last()?.design == was.young.design
        and after.hatchlings[at] == Hatchling { ..was, kept_as: id }
        and every other, left in before.hatchlings {
          other == at or after.hatchlings[other] == left
        }
    }
  }

  // Those that are still waiting keep their parts too.
  claim if old @clutch is some(before) {
    @clutch is some(after)
      and after.hatchlings.size == before.hatchlings.size
      and every at, was in before.hatchlings { after.hatchlings[at].young == was.young }
  }

  var clutch = try @clutch
  at = try clutch.hatchlings.find_where(it => it.name == name and it.kept_as is none)
  origin = Origin.bred(mother: clutch.mother, father: clutch.father)
  id = try @add(name, clutch.hatchlings[at].young.design, origin, clutch.generation)
  clutch.hatchlings[at].kept_as = id
  @clutch = clutch
  id
}

pub fn Nest.take_in_stray(edit self, seed: Int) -> Int? {
  claim keep_shelves(old self, self)
  claim (result is none) == (old @beetles.size == compartments)
  claim if result is none { identical(self, old self) }
  claim if result is some(id) { has_joined(old @beetles, @beetles, id) }
  claim if result is not none { @beetles.last()?.origin == :stray }

  @add(unused_name(seed, @names_in_use()), stray_design(seed), :stray, 1)
}

fn Nest.add(edit self, name: Str, design: Design, origin: Origin, generation: Int) -> Int? {
  if @is_full() { return none }
  feats = if origin is :bred(_, _) { feats_of(design) } else { List<Feat>() }
  @beetles.push(Beetle { id: @next_id, name, design, origin, generation, feats })
  @next_id += 1
  @next_id - 1
}

pub fn Nest.specimen_of(self, habit: Habit) -> Specimen? {
  claim if result is some(found) { found.habit == habit and @specimens.has(found) }
  claim (result is none) == every specimen in @specimens { specimen.habit != habit }

  @specimens.first_where(specimen => specimen.habit == habit)
}

spec fn has_earned(beetle: Beetle, specimen: Specimen) -> Bool {
  specimen.name == beetle.name and specimen.design == beetle.design and any feat in beetle.feats {
    feat.habit == specimen.habit and feat.tick <= beetle.motor.ticks
  }
}

// Puts each habit that has been shown for the first time in the cabinet, and returns what's new.
pub fn Nest.collect_specimens(edit self) -> List<Specimen> {
  claim @beetles == old @beetles and @clutch == old @clutch
  claim @specimens == old @specimens + result

  // A drawer is filled once, by a beetle whose feat has fallen due, and no such feat is missed.
  claim every at in old @specimens.size..@specimens.size {
    every earlier in 0..at { @specimens[earlier].habit != @specimens[at].habit }
  }

  claim every specimen in result {
    any beetle in @beetles { has_earned(beetle, specimen) }
  }

  claim every beetle in @beetles {
    every feat in beetle.feats {
      if feat.tick <= beetle.motor.ticks { @specimens.any(it => it.habit == feat.habit) }
    }
  }

  before = @specimens.size
  for beetle in @beetles {
    for feat in beetle.feats {
      if feat.tick > beetle.motor.ticks or @specimens.any(it => it.habit == feat.habit) { continue }
      @specimens.push(Specimen { habit: feat.habit, name: beetle.name, design: beetle.design })
    }
  }

  @specimens[before..]
}
