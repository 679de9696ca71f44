// The colony, and the things that a tinkerer can do to it.
import json { Json }
import ./beetle { Beetle }
import ./founders { founders }
import ./motor { full_oil, full_spring }

pub const compartments = 10

// There's always a pair left to breed from.
pub const fewest_beetles = 2

pub type Nest { pub readonly beetles: List<Beetle>, next_id: Int }
  claim fewest_beetles <= @beetles.size <= compartments
  claim every beetle in @beetles { beetle.id < @next_id }
  // allow(slow-guard): there are at most ten beetles.
  claim every later in 0..@beetles.size {
    every earlier in 0..later { @beetles[earlier].id != @beetles[later].id }
  }

pub Nest is Json

pub fn Nest.new() -> Nest { Nest { beetles: founders(), next_id: 6 } }

pub fn Nest.find(self, id: Int) -> Beetle? { @beetles.first_where(beetle => beetle.id == id) }

pub fn Nest.is_full(self) -> Bool { @beetles.size == compartments }

pub fn Nest.can_retire(self) -> Bool { @beetles.size > fewest_beetles }

// Whether these are the same beetles, with the same gears, on the same ticks.
spec fn keep_time(before: [Beetle], after: [Beetle]) -> Bool {
  after.size == before.size and every at, was in before {
    after[at].id == was.id
      and after[at].design == was.design
      and after[at].motor.ticks == was.motor.ticks
  }
}

pub fn Nest.run(edit self, ticks: Size) {
  claim @beetles.size == old @beetles.size
  claim every at, was in old @beetles {
    @beetles[at] == Beetle { ..was, motor: was.motor.after(ticks) }
  }

  for edit beetle in @beetles { beetle.motor = beetle.motor.after(ticks) }
}

pub fn Nest.wind(edit self, ids: [Int]) {
  claim keep_time(old @beetles, @beetles)

  for edit beetle in @beetles {
    if ids.has(beetle.id) { beetle.motor.spring = full_spring }
  }
}

pub fn Nest.oil(edit self, ids: [Int]) {
  claim keep_time(old @beetles, @beetles)

  for edit beetle in @beetles {
    if ids.has(beetle.id) { beetle.motor.oil = full_oil }
  }
}

// Runs one beetle ahead to this tick. It stays where it is if it has already passed the tick, or
// would run down on the way.
pub fn Nest.run_to(edit self, id: Int, tick: Int) {
  claim @beetles.size == old @beetles.size
  claim every at, was in old @beetles {
    is_moved = was.id == id and 0 <= tick - was.motor.ticks <= was.motor.range()
    if is_moved { @beetles[at].motor.ticks == tick } else { @beetles[at] == was }
  }

  for edit beetle in @beetles {
    ahead = tick - beetle.motor.ticks
    if beetle.id == id and 0 <= ahead <= beetle.motor.range() {
      beetle.motor = beetle.motor.after(ahead)
    }
  }
}

pub fn Nest.retire(edit self, id: Int) {
  if not @can_retire() { return }
  at = @beetles.find_where(beetle => beetle.id == id) else return
  _ = @beetles.remove(at)
}
