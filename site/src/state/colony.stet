// The nest as it is now, and every change that the page makes to it.
import storage
import widgets/toasts
import ../rules/aim { Aim }
import ../rules/cabinet { Specimen }
import ../rules/mixture { Wishes }
import ../rules/nest { Nest, Refusal, read_saved }
import ../rules/train { Job }
import ./music
import ./tending

// A slot that has failed to save stops following the device. So the nest is read from one that
// never saves, and is written through another.
live saved = storage.slot("nest", Nest(), from_text: read_saved, on.outside_change: drop_unsaved())
live writer = storage.slot("nest", Nest(), from_text: read_saved)

// Ticks come too fast to save each one, so they're added to the saved nest in batches. A run gives
// the same result however it's split up.
var unsaved_ticks: Size = 0

// The nest that the device had no room for, which has to be tried again.
var unsaved_nest: Nest? = none

pub live has_unsaved = @unsaved_ticks > 0 or @unsaved_nest is not none

pub live nest = after(@unsaved_nest else @saved.value, @unsaved_ticks)
pub live everyone = @nest.beetles.map(beetle => beetle.id)

fn after(start: Nest, ticks: Size) -> Nest {
  var later = copy start
  later.run(ticks)
  later
}

pub fn run(ticks: Size) {
  if tending.has_pen { music.accompany(() => @unsaved_ticks += ticks) }
}

// Changes the nest that's on the screen, and saves it. It does nothing, and returns none, unless
// this window tends the nest.
fn change<R: Owned>(make_change: pure fn(edit Nest) -> R) -> R? {
  @saved.read_again()
  if not tending.has_pen { return none }

  // Habits are collected first too, in case the change retires a beetle that has just shown one.
  var changed = copy @nest
  var specimens = changed.collect_specimens()
  outcome = make_change(edit changed)
  specimens.append(changed.collect_specimens())
  write(changed)
  announce(specimens)
  outcome
}

fn write(take changed: Nest) {
  proved require tending.has_pen

  @unsaved_ticks = 0
  @unsaved_nest = none
  @writer.set(changed)

  // `saved` would hear of this only a moment later, and show an old nest until then.
  if @writer.has_failed { @unsaved_nest = changed } else { @saved.read_again() }
}

fn save() {
  if @has_unsaved {
    _ = change(_ => {})
  }
}

// A window that has been asleep hasn't heard what the others have saved.
task catch_up {
  run while tending.has_pen

  @saved.read_again()
}

// The last thing that a window does before another tends the nest.
pub fn hand_over() {
  save()
  drop_unsaved()
}

// Once another window has the nest, saving these would undo its work or move its clock.
fn drop_unsaved() {
  @unsaved_ticks = 0
  if @unsaved_nest.take() is none { return }
  toasts.show(
    "A change was lost. The device had no room for it when another window took over.",
    kind: :warning,
    duration: 0s,
  )
}

fn announce(specimens: [Specimen]) {
  for specimen in specimens {
    toasts.show(
      "{specimen.name} has earned a place in the cabinet: {specimen.habit.title()}.",
      kind: :success,
    )
  }
}

task save_each_second {
  run while @has_unsaved

  loop {
    await sleep(1s)
    save()
  }
}

// The page may never run again.
task save_on_leaving {
  loop {
    await Window.wait_for(["visibilitychange", "pagehide"])
    save()
  }
}

task own_up_to_damage {
  run while @saved.is_unreadable

  toasts.show(
    "The saved nest couldn't be read, so this is a new one.",
    kind: :warning,
    duration: 0s,
  )
}

var chosen_id: Int? = none

// The beetle that's on the bench.
pub live chosen = @nest.find(@chosen_id else 0) else @nest.beetles[0]

pub fn choose(id: Int) { @chosen_id = id }

pub fn wind(ids: [Int]) { _ = change(it => it.wind(ids)) }

pub fn oil(ids: [Int]) { _ = change(it => it.oil(ids)) }

pub fn run_to(id: Int, tick: Int) { music.accompany(() => _ = change(it => it.run_to(id, tick))) }

pub fn move_ruby(id: Int, job: Job) { _ = change(it => it.move_ruby(id, job)) }

pub fn retire(id: Int) { _ = change(it => it.retire(id)) }

// Returns none if this window doesn't tend the nest, and otherwise the refusal, if there's one.
pub fn pair(mother_id: Int, father_id: Int, wishes: Wishes, aim: Aim) -> (Refusal?)? {
  seed = new_seed()
  change(it => it.pair(mother_id, father_id, wishes, aim, seed))
}

pub fn keep(name: Str) -> Int? { try change(it => it.keep(name)) }

pub fn take_in_stray() -> Int? {
  seed = new_seed()
  try change(it => it.take_in_stray(seed))
}

fn new_seed() -> Int { Random.below(1_000_000_000) }
