// The pairing that's being set up in the hatchery.
import ../rules/aim { Aim }
import ../rules/beetle { Beetle }
import ../rules/forecast { Chart }
import ../rules/mixture { Couple, Parent, Part, Wishes }
import ../rules/train { Job }
import ./colony

var mother_id: Int? = none
var father_id: Int? = none

// A parent that has been retired, or was never picked, gives way to the first who's free.
pub live mother = colony.picked(@mother_id) else first_except(@father_id)
pub live father = colony.picked(@father_id) else first_except(@mother.id)

fn first_except(id: Int?) -> Beetle {
  colony.nest.beetles.first_where(beetle => beetle.id != id) else panic("a nest always has a pair")
}

pub fn beetle_as(parent: Parent) -> Beetle {
  if parent == :mother { @mother } else { @father }
}

// The wishes name parts of one couple, and lapse when either parent changes.
data Order { couple: (Int, Int), wishes: Wishes }

var latest_order: Order? = none

pub live couple = (@mother.id, @father.id)

pub live wishes = if @latest_order is some(order) and order.couple == @couple {
  order.wishes
} else {
  Wishes {}
}

// Unlike the wishes, this outlasts a change of parents.
pub var aim = Aim {}

// The parents change on every tick and their designs don't, so nothing that's slow reads a parent.
live designs = Couple { mother: @mother.design, father: @father.design }
pub live chart = Chart(@designs)
live obstacle = @chart.obstacle(@wishes, @aim)
pub live dead_ends = @chart.dead_ends(@wishes, @aim)

pub live refusal = colony.nest.refusal(@mother.id, @father.id, @obstacle)

// Picking the other parent makes the two swap places.
pub fn pick_parent(parent: Parent, id: Int) {
  (her, his) = @couple
  if parent == :mother {
    @mother_id = id
    @father_id = if id == his { her } else { his }
  } else {
    @father_id = id
    @mother_id = if id == her { his } else { her }
  }
}

// Picks from the tray go to the mother's place and the father's by turns.
var next_place = Parent.mother

pub fn pick_from_tray(id: Int) {
  pick_parent(@next_place, id)
  @next_place = if @next_place == :mother { :father } else { :mother }
}

// Makes this beetle the mother, so that the next pick from the tray is her mate.
pub fn start_with(id: Int) {
  @next_place = :mother
  pick_from_tray(id)
}

// Makes these two the couple, with no picks.
pub fn start_afresh(mother_id: Int, father_id: Int) {
  (@mother_id, @father_id, @next_place) = (mother_id, father_id, :mother)
  set_wishes(Wishes {})
}

pub fn set_wishes(take changed: Wishes) {
  @latest_order = Order { couple: @couple, wishes: changed }
}

pub fn set_aim(aim: Aim) { @aim = aim }

pub fn reset() {
  set_wishes(Wishes {})
  @aim = Aim {}
}

pub fn press(part: Part) {
  claim never uses Storage

  set_wishes(@wishes.after_pressing(part))
}

pub fn leave_to_chance(job: Job) {
  var changed = copy @wishes
  changed.wheels[Int(job)] = none
  set_wishes(changed)
}

// Returns whether there's a new clutch.
pub fn hatch() -> Bool {
  if settle.running { return false }
  has_hatched = colony.pair(@mother.id, @father.id, @wishes, @aim)
  if has_hatched { settle() }
  has_hatched
}

// A press this soon after a hatching is the rest of a double click, and would replace the clutch.
action settle() {
  skip if running

  await sleep(500ms)
}
