// A toothed wheel and its pegs.
//
// Meshed wheels pass teeth at the same rate, so on each tick every wheel in a beetle moves on by
// exactly one tooth. Each wheel has a lever, which is tripped whenever a pegged tooth reaches it.
import json { Json }

pub const fewest_teeth = 6
pub const most_teeth = 28
pub const most_pegs = 4

pub type Teeth = Int where fewest_teeth <= it <= most_teeth

// A beetle counts its own ticks. Tick 0 is how it left the hatchery, and nothing happens on it.
pub type Tick = Int where it >= 0

// The way that a peg turns the beetle, if its wheel is the one that steers.
pub type Side = left | right

// Teeth are numbered from 1, in the order that they reach the lever.
pub data Peg { tooth: Int, side: Side = :right }

// `ruby_at` is the place in `pegs` of the one that's set with a ruby.
pub type Wheel { pub readonly teeth: Teeth, pub readonly pegs: List<Peg>, ruby_at: Int = 0 }
  claim 1 <= @pegs.size <= most_pegs
  claim 0 <= @ruby_at < @pegs.size
  claim every peg in @pegs { 1 <= peg.tooth <= @teeth }
  // allow(slow-guard): there are at most four pegs.
  claim every later in 0..@pegs.size {
    every earlier in 0..later { @pegs[earlier].tooth != @pegs[later].tooth }
  }

pub Wheel is Json

// This is the model of a wheel: it starts on its last tooth, and is clicked on once for each tick.
pub spec fn clicked_to(teeth: Int, ticks: Int) -> Int {
  if ticks <= 0 { return teeth }
  before = clicked_to(teeth, ticks - 1)
  if before == teeth { 1 } else { before + 1 }
}

pub spec fn peg_under_lever(wheel: Wheel, ticks: Int) -> Peg? {
  wheel.pegs.first_where(peg => peg.tooth == clicked_to(wheel.teeth, ticks))
}

pub proof fn clicks_go_round(teeth: Teeth, ticks: Int) {
  require ticks >= 0
  claim clicked_to(teeth, ticks) == (ticks + teeth - 1) % teeth + 1

  if ticks > 0 { clicks_go_round(teeth, ticks - 1) }
}

pub proof fn whole_turns_change_nothing(teeth: Teeth, ticks: Int, turns: Int) {
  require ticks >= 0 and ticks + turns * teeth >= 0
  claim clicked_to(teeth, ticks + turns * teeth) == clicked_to(teeth, ticks)

  clicks_go_round(teeth, ticks)
}

// On any tick, two wheels stand as they do on one of the `teeth * other_teeth` that follow `after`.
pub proof fn go_round_together(teeth: Teeth, other_teeth: Teeth, tick: Int, after: Tick) {
  require tick > 0

  spec span = teeth * other_teeth
  spec soon = after + 1 + (tick - after - 1).floor_mod(span)
  claim after < soon <= after + span
  claim clicked_to(teeth, tick) == clicked_to(teeth, soon)
  claim clicked_to(other_teeth, tick) == clicked_to(other_teeth, soon)

  // The ticks between the two are whole turns of each wheel.
  spec spans = (tick - after - 1).floor_div(span)
  whole_turns_change_nothing(teeth, soon, spans * other_teeth)
  whole_turns_change_nothing(other_teeth, soon, spans * teeth)
}

pub proof fn goes_on_alike(teeth: Teeth, once: Tick, again: Tick, ticks: Int) {
  require ticks >= 0 and clicked_to(teeth, once) == clicked_to(teeth, again)
  claim clicked_to(teeth, once + ticks) == clicked_to(teeth, again + ticks)

  if ticks > 0 { goes_on_alike(teeth, once, again, ticks - 1) }
}

// The tooth that's at the lever on this tick.
pub fn Wheel.tooth_at(self, tick: Tick) -> Int {
  claim result == clicked_to(@teeth, tick)
  claim 1 <= result <= @teeth

  proof clicks_go_round(@teeth, tick)
  if tick % @teeth == 0 { @teeth } else { tick % @teeth }
}

// The peg that trips the lever on this tick, if one does.
pub fn Wheel.peg_at(self, tick: Tick) -> Peg? {
  claim every peg in @pegs {
    (result == peg) == (tick > 0 and peg.tooth == clicked_to(@teeth, tick))
  }

  claim result == if tick == 0 { none } else { peg_under_lever(self, tick) }

  if tick == 0 { return none }
  tooth = @tooth_at(tick)
  @pegs.first_where(peg => peg.tooth == tooth)
}

pub fn Wheel.trips_at(self, tick: Tick) -> Bool {
  claim result == (tick > 0 and peg_under_lever(self, tick) is not none)

  @peg_at(tick) is not none
}

// The model counts the trips one tick at a time.
pub spec fn trips_counted(wheel: Wheel, ticks: Int) -> Int {
  claim result >= 0

  if ticks <= 0 { return 0 }
  trips_counted(wheel, ticks - 1) + if peg_under_lever(wheel, ticks) is none { 0 } else { 1 }
}

// How many times the lever has been tripped, up to and including this tick.
pub fn Wheel.trips_by(self, tick: Tick) -> Int {
  claim result == trips_counted(self, tick)

  proof trips_add_up(self, tick)
  tick / @teeth * @pegs.size + @pegs_up_to(tick % @teeth)
}

fn Wheel.pegs_up_to(self, tooth: Int) -> Int { @pegs.count(peg => peg.tooth <= tooth) }

pub proof fn trips_add_up(wheel: Wheel, tick: Tick) {
  claim trips_counted(wheel, tick)
    == tick / wheel.teeth * wheel.pegs.size + wheel.pegs_up_to(tick % wheel.teeth)

  if tick > 0 {
    trips_add_up(wheel, tick - 1)
    clicks_go_round(wheel.teeth, tick)
    one_peg_at_most(wheel, (tick - 1) % wheel.teeth + 1)
    prove wheel.pegs_up_to(0) == 0 and wheel.pegs_up_to(wheel.teeth) == wheel.pegs.size
  }
}

proof fn one_peg_at_most(wheel: Wheel, tooth: Int) {
  require 1 <= tooth <= wheel.teeth
  claim wheel.pegs_up_to(tooth)
    == wheel.pegs_up_to(tooth - 1) + if wheel.pegs.any(peg => peg.tooth == tooth) { 1 } else { 0 }
}

// How many ticks ago the lever was last tripped. That's 0 if it's tripped on this very tick.
pub fn Wheel.ticks_since_trip(self, tick: Tick) -> Int? {
  for ago in 0..min(tick, @teeth) {
    if @trips_at(tick - ago) { return ago }
  }

  none
}

// The tooth that has the ruby. Rubies are the pegs that can line up for a flourish.
pub fn Wheel.ruby(self) -> Int { @pegs[@ruby_at].tooth }

pub fn Wheel.can_move_ruby(self) -> Bool { @pegs.size > 1 }

// Whether the pegs are as they were, and the ruby is on the next higher one, or has gone from the
// highest round to the lowest.
pub spec fn has_ruby_moved(before: Wheel, after: Wheel) -> Bool {
  (from, to) = (before.ruby(), after.ruby())
  after.teeth == before.teeth
    and after.pegs == before.pegs
    and if to > from {
      every peg in before.pegs { not (from < peg.tooth < to) }
    } else {
      every peg in before.pegs { to <= peg.tooth <= from }
    }
}

pub fn Wheel.move_ruby(edit self) {
  claim has_ruby_moved(old self, self)
  claim (@ruby() != (old self).ruby()) == (old self).can_move_ruby()

  // A stray's pegs are listed in any order.
  from = @ruby()
  for at, peg in @pegs {
    if @teeth_between(from, peg.tooth) < @teeth_between(from, @ruby()) { @ruby_at = at }
  }
}

// Counts upward and round, so from a tooth to itself is a whole turn.
fn Wheel.teeth_between(self, from: Int, to: Int) -> Int {
  if to > from { to - from } else { to - from + @teeth }
}

// Cuts a wheel with a peg on each of these teeth, and the ruby on the first. A negative number is a
// peg that turns left. Returns none if there can be no such wheel.
pub fn cut(teeth: Int, pegged: [Int]) -> Wheel? {
  pegs =
    pegged.map(tooth => Peg { tooth: tooth.abs(), side: if tooth < 0 { :left } else { :right } })
  if pegs.size < 1 or pegs.size > most_pegs { return none }
  for at, peg in pegs {
    if peg.tooth < 1 or peg.tooth > teeth { return none }
    if pegs[..at].any(earlier => earlier.tooth == peg.tooth) { return none }
  }

  Wheel { teeth: try Teeth.of(teeth), pegs }
}
