// Which part of the workshop is on the screen.
import ./colony

pub table Room | title: Str {
  bench        | "Bench"
  hatchery     | "Hatchery"
  cabinet      | "Cabinet"
}

pub var room = Room.bench

pub fn enter(chosen: Room) { @room = chosen }

pub fn put_on_bench(id: Int) {
  colony.choose(id)
  @room = :bench
}

pub var is_guide_open = false

pub fn show_guide(is_open: Bool) { @is_guide_open = is_open }
