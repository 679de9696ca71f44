// Which part of the workshop is on the screen, and which beetle is on the bench.
import ./colony

pub table Room | title: Str {
  bench        | "Bench"
  hatchery     | "Hatchery"
  cabinet      | "Cabinet"
}

pub var room = Room.bench

pub fn enter(chosen: Room) { @room = chosen }

var bench_id: Int? = none

pub live on_bench = colony.picked(@bench_id) else colony.nest.beetles[0]

pub fn put_on_bench(id: Int) {
  @bench_id = id
  @room = :bench
}

pub var is_guide_open = false

pub fn show_guide(is_open: Bool) { @is_guide_open = is_open }
