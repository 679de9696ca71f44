// The colony, and how its beetles are run, wound, oiled, adjusted and retired.
import json { Json }
import ./beetle { Beetle, Design, Origin }
import ./cabinet { Feat, Habit, Specimen, feats_of, is_true_feat }
import ./clutch { Clutch, Hatchling, is_sound, named }
import ./founders { founders }
import ./motor { Motor, full_oil, full_spring }
import ./train { Job }
import ./wheel { has_ruby_moved }

part nest/drawers, nest/newcomers, nest/pairing, nest/reading

pub const compartments = 10

// There's always a pair left to breed from.
pub const fewest_beetles = 2

pub type Nest {
  pub readonly beetles: List<Beetle>,
  pub readonly clutch: Clutch? = none,
  pub readonly specimens: List<Specimen> = [],
  next_id: Int,
}
  claim fewest_beetles <= @beetles.size <= compartments
  claim every beetle in @beetles { beetle.id < @next_id }
  // allow(slow-guard): there are at most ten beetles.
  claim every later in 0..@beetles.size {
    every earlier in 0..later { @beetles[earlier].id != @beetles[later].id }
  }
  // These hold for any change, and are proved without being asked of a saved nest as it's read.
  claim every pub method { only_young_are_bred(old self, self) }
  claim every pub method { dates_new_gears(old @beetles, @beetles) }
  claim every pub method {
    if have_true_feats(old @beetles) {
      have_true_feats(@beetles) and fills_drawers_fairly(old self, self)
    }
  }

pub Nest is Json

pub fn Nest.new() -> Nest {
  claim result.clutch is none and result.specimens.is_empty() and have_true_feats(result.beetles)
  claim every beetle in result.beetles { beetle.origin == :founder }

  Nest { beetles: founders(), next_id: 6 }
}

pub fn Nest.find(self, id: Int) -> Beetle? {
  claim every beetle in @beetles { (result == beetle) == (beetle.id == id) }
  claim if result is some(found) { @beetles.has(found) }

  @beetles.first_where(beetle => beetle.id == id)
}

pub fn Nest.is_full(self) -> Bool { @beetles.size == compartments }

pub fn Nest.can_retire(self) -> Bool { @beetles.size > fewest_beetles }

// Whether the young that are waiting and the specimens in the cabinet are as they were.
spec fn keep_shelves(before: Nest, after: Nest) -> Bool {
  after.clutch == before.clutch and after.specimens == before.specimens
}

pub fn Nest.run(edit self, ticks: Size) {
  claim keep_shelves(old self, self)
  claim @beetles.size == old @beetles.size
  claim every at, was in old @beetles {
    @beetles[at] == Beetle { ..was, motor: was.motor.after(ticks) }
  }

  for edit beetle in @beetles { beetle.motor = beetle.motor.after(ticks) }
}

pub fn Nest.wind(edit self, ids: [Int]) {
  claim keep_shelves(old self, self)
  claim @beetles.size == old @beetles.size
  claim every at, was in old @beetles {
    wound = Beetle { ..was, motor: Motor { ..was.motor, spring: full_spring } }
    @beetles[at] == if ids.has(was.id) { wound } else { was }
  }

  for edit beetle in @beetles {
    if ids.has(beetle.id) { beetle.motor.spring = full_spring }
  }
}

pub fn Nest.oil(edit self, ids: [Int]) {
  claim keep_shelves(old self, self)
  claim @beetles.size == old @beetles.size
  claim every at, was in old @beetles {
    oiled = Beetle { ..was, motor: Motor { ..was.motor, oil: full_oil } }
    @beetles[at] == if ids.has(was.id) { oiled } else { was }
  }

  for edit beetle in @beetles {
    if ids.has(beetle.id) { beetle.motor.oil = full_oil }
  }
}

// Runs one beetle ahead to this tick. It stays where it is if it has already passed the tick, or
// would run down on the way.
pub fn Nest.run_to(edit self, id: Int, tick: Int) {
  claim keep_shelves(old self, self)
  claim @beetles.size == old @beetles.size
  claim every at, was in old @beetles {
    is_moved = was.id == id and 0 <= tick - was.motor.ticks <= was.motor.range()
    if is_moved { @beetles[at].motor.ticks == tick } else { @beetles[at] == was }
  }

  // A skip does nothing to a beetle that waiting for those ticks wouldn't.
  claim every at, was in old @beetles {
    skipped = @beetles[at].motor.ticks - was.motor.ticks
    skipped >= 0 and @beetles[at] == Beetle { ..was, motor: was.motor.after(skipped) }
  }

  for edit beetle in @beetles {
    ahead = tick - beetle.motor.ticks
    if beetle.id == id and 0 <= ahead <= beetle.motor.range() {
      beetle.motor = beetle.motor.after(ahead)
    }
  }
}

// Whether each beetle whose gears have changed has noted the tick, so that nothing that it did
// before then can be put down to them.
spec fn dates_new_gears(before: [Beetle], after: [Beetle]) -> Bool {
  every beetle in after {
    beetle.rubies_since == beetle.motor.ticks or any was in before {
      (was.id, was.design, was.rubies_since) == (beetle.id, beetle.design, beetle.rubies_since)
    }
  }
}

// Whether the ruby on this job's wheel has moved on, and every other part is as it was.
spec fn has_moved_just(job: Job, before: Design, after: Design) -> Bool {
  after == Design { ..before, train: after.train }
    and (after.train.shell, after.train.seats) == (before.train.shell, before.train.seats)
    and every at, was in before.train.wheels {
      wheel = after.train.wheels[at]
      if at == Int(job) { has_ruby_moved(was, wheel) } else { wheel == was }
    }
}

// Moves the ruby on one of a beetle's wheels to the next peg, if that wheel has another.
pub fn Nest.move_ruby(edit self, id: Int, job: Job) {
  claim keep_shelves(old self, self)
  claim @beetles.size == old @beetles.size
  claim every at, was in old @beetles {
    now = @beetles[at]
    if was.id == id and was.design.train.wheels[Int(job)].pegs.size > 1 {
      has_moved_just(job, was.design, now.design)
        and now
          == Beetle { ..was, design: now.design, feats: now.feats, rubies_since: was.motor.ticks }
    } else {
      now == was
    }
  }

  // No beetle steps, turns, blinks or opens its wings on other ticks, or steers another way.
  claim every at, was in old @beetles {
    every lever in 0..4 {
      every tick: Int {
        wheel.peg_under_lever(@beetles[at].design.train.wheels[lever], tick)
          == wheel.peg_under_lever(was.design.train.wheels[lever], tick)
      }
    }
  }

  // A move can't earn a drawer for flourishes, or a want of them, that were never seen.
  claim every at, was in old @beetles {
    every feat in @beetles[at].feats {
      was.feats.has(feat) or feat.habit is :walks(_) or feat.tick > was.motor.ticks
    }
  }

  at = @beetles.find_where(beetle => beetle.id == id) else return
  edit beetle = @beetles[at]
  if not beetle.design.train.wheel(job).can_move_ruby() { return }
  beetle.design.train.move_ruby(job)
  beetle.rubies_since = beetle.motor.ticks
  if beetle.origin is :bred(_, _) { beetle.feats = feats_of(beetle.design, beetle.rubies_since) }
}

pub fn Nest.retire(edit self, id: Int) {
  claim keep_shelves(old self, self)

  // Those that stay are just as they were, and only the one that was named can leave.
  claim every beetle in @beetles { (old @beetles).has(beetle) }
  claim every was in old @beetles {
    @beetles.has(was) == (was.id != id or old @beetles.size == fewest_beetles)
  }

  if not @can_retire() { return }
  at = @beetles.find_where(beetle => beetle.id == id) else return
  _ = @beetles.remove(at)
}
