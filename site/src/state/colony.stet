// The nest as it is now, and the tinkerer's commands, each of which is saved as it's carried out.
import ../rules/aim { Aim }
import ../rules/beetle { Beetle }
import ../rules/mixture { Wishes }
import ../rules/train { Job }
import ./saving { change }

pub live nest = saving.latest
pub live everyone = @nest.beetles.map(beetle => beetle.id)

// The beetle that was picked, unless none was or it has left the nest.
pub fn picked(id: Int?) -> Beetle? { @nest.find(try id) }

pub fn wind(ids: [Int]) { _ = change(it => it.wind(ids)) }

pub fn oil(ids: [Int]) { _ = change(it => it.oil(ids)) }

pub fn run_to(id: Int, tick: Int) { _ = change(it => it.run_to(id, tick)) }

pub fn move_ruby(id: Int, job: Job) { _ = change(it => it.move_ruby(id, job)) }

pub fn retire(id: Int) { _ = change(it => it.retire(id)) }

// Returns whether a clutch has hatched.
pub fn pair(mother_id: Int, father_id: Int, wishes: Wishes, aim: Aim) -> Bool {
  seed = new_seed()
  change(it => it.pair(mother_id, father_id, wishes, aim, seed) is none) else false
}

pub fn keep(name: Str) -> Int? { try change(it => it.keep(name)) }

pub fn take_in_stray() -> Int? {
  seed = new_seed()
  try change(it => it.take_in_stray(seed))
}

fn new_seed() -> Int { Random.below(1_000_000_000) }
