// The nest as it is now, and every change that the page makes to it.
import storage
import widgets/toasts
import ../rules/cabinet { Specimen }
import ../rules/mixture { Wishes }
import ../rules/nest { Nest, Refusal, read_saved }

live saved = storage.slot("nest", Nest(), from_text: read_saved)

// Ticks come too fast to save each one, so they're added to the saved nest in batches. A run gives
// the same result however it's split up, and this way each tab adds to the other's work.
var unsaved_ticks: Size = 0

pub live nest = after(@saved.value, @unsaved_ticks)
pub live everyone = @nest.beetles.map(beetle => beetle.id)

fn after(start: Nest, ticks: Size) -> Nest {
  var later = copy start
  later.run(ticks)
  later
}

pub fn run(ticks: Size) { @unsaved_ticks += ticks }

// A save fails while the device is full, and has to be tried again.
live has_unsaved = @unsaved_ticks > 0 or @saved.has_failed

// Every other change calls this first, so that it's made to the nest that's on the screen.
fn save() {
  if not @has_unsaved { return }
  ticks = @unsaved_ticks
  @unsaved_ticks = 0
  announce(@saved.change(it => {
    it.run(ticks)
    it.collect_specimens()
  }))
}

fn announce(specimens: [Specimen]) {
  for specimen in specimens {
    toasts.show(
      "{specimen.name} has earned a place in the cabinet: {specimen.habit.title()}.",
      kind: :success,
    )
  }
}

task save_each_second {
  run while @has_unsaved

  loop {
    await sleep(1s)
    save()
  }
}

// The page may never run again, and another tab may be about to take over.
task save_on_leaving {
  loop {
    await Window.wait_for(["visibilitychange", "pagehide"])
    save()
  }
}

task own_up_to_damage {
  run while @saved.is_unreadable

  toasts.show(
    "The saved nest couldn't be read, so this is a new one.",
    kind: :warning,
    duration: 0s,
  )
}

var chosen_id: Int? = none

// The beetle that's on the bench.
pub live chosen = @nest.find(@chosen_id else 0) else @nest.beetles[0]

pub fn choose(id: Int) { @chosen_id = id }

pub fn wind(ids: [Int]) {
  save()
  @saved.change(it => it.wind(ids))
}

pub fn oil(ids: [Int]) {
  save()
  @saved.change(it => it.oil(ids))
}

pub fn run_to(id: Int, tick: Int) {
  save()
  announce(@saved.change(it => {
    it.run_to(id, tick)
    it.collect_specimens()
  }))
}

pub fn retire(id: Int) {
  save()
  @saved.change(it => it.retire(id))
}

pub fn pair(mother_id: Int, father_id: Int, wishes: Wishes) -> Refusal? {
  save()
  seed = new_seed()
  @saved.change(it => it.pair(mother_id, father_id, wishes, seed))
}

pub fn keep(name: Str) -> Int? {
  save()
  @saved.change(it => it.keep(name))
}

pub fn take_in_stray() -> Int? {
  save()
  seed = new_seed()
  @saved.change(it => it.take_in_stray(seed))
}

fn new_seed() -> Int { Random.below(1_000_000_000) }
