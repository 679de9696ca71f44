// Predicts when the rubies on two wheels will be at their levers together.
import ./wheel { Teeth, Tick, Wheel, clicked_to, clicks_go_round }

// This is the model: both wheels have been clicked round to their rubies.
pub spec fn are_lined_up(first: Wheel, second: Wheel, tick: Int) -> Bool {
  tick > 0
    and clicked_to(first.teeth, tick) == first.ruby()
    and clicked_to(second.teeth, tick) == second.ruby()
}

pub fn meet_at(first: Wheel, second: Wheel, tick: Tick) -> Bool {
  claim result == are_lined_up(first, second, tick)

  tick > 0 and first.tooth_at(tick) == first.ruby() and second.tooth_at(tick) == second.ruby()
}

// The first meeting that comes after this tick. It's none if the rubies can never meet.
pub fn next_meeting(first: Wheel, second: Wheel, after: Tick) -> Tick? {
  claim if result is some(tick) {
    tick > after
      and are_lined_up(first, second, tick)
      and every sooner in after + 1..tick { not are_lined_up(first, second, sooner) }
  }

  claim if result is none {
    every tick: Int { not are_lined_up(first, second, tick) }
  }

  // In this many ticks both wheels are back where they were, so there's no need to look further.
  span = first.teeth * second.teeth
  for tick in after + 1..=after + span {
    if meet_at(first, second, tick) { return tick }
  }

  prove every tick: Int { not are_lined_up(first, second, tick) } by {
    if tick > 0 {
      wheel.go_round_together(first.teeth, second.teeth, tick, after)
    }
  }

  none
}

// The rubies first meet on the tick `first`, and from then on once in every `period` ticks.
pub data Rhythm { first: Tick, period: Int } where period > 0

pub spec fn is_on_beat(rhythm: Rhythm, tick: Int) -> Bool {
  tick >= rhythm.first and (tick - rhythm.first) % rhythm.period == 0
}

spec fn beats_counted(rhythm: Rhythm, tick: Int) -> Int {
  if tick < 0 { return 0 }
  beats_counted(rhythm, tick - 1) + if is_on_beat(rhythm, tick) { 1 } else { 0 }
}

pub fn rhythm(first: Wheel, second: Wheel) -> Rhythm? {
  claim every tick: Tick {
    are_lined_up(first, second, tick) == (result is some(found) and is_on_beat(found, tick))
  }

  once = try next_meeting(first, second, 0)
  again = try next_meeting(first, second, once)
  prove every tick: Tick {
    are_lined_up(first, second, tick) == (tick >= once and (tick - once) % (again - once) == 0)
  } by {
    meetings_are_regular(first, second, once, again, tick)
  }

  Rhythm { first: once, period: again - once }
}

// How many meetings there have been, up to and including this tick.
pub fn Rhythm.count_by(self, tick: Tick) -> Int {
  claim result == beats_counted(self, tick)

  proof beats_add_up(self, tick)
  if tick < @first { 0 } else { (tick - @first) / @period + 1 }
}

// How many ticks ago the last meeting was.
pub fn Rhythm.ticks_since(self, tick: Tick) -> Int? {
  claim (result is none) == (tick < @first)
  claim if result is some(ago) { 0 <= ago < @period and is_on_beat(self, tick - ago) }
  claim (result == 0) == is_on_beat(self, tick)

  if tick < @first { none } else { (tick - @first) % @period }
}

// The tick of the last meeting.
pub fn Rhythm.latest_by(self, tick: Tick) -> Int? {
  claim (result is none) == (tick < @first)
  claim if result is some(last) { tick - @period < last <= tick and is_on_beat(self, last) }

  tick - try @ticks_since(tick)
}

// Just the meetings that come after this tick.
pub fn Rhythm.after(self, since: Tick) -> Rhythm {
  claim result.period == @period and result.first > since
  claim every tick: Tick {
    is_on_beat(result, tick) == (tick > since and is_on_beat(self, tick))
  }

  last = @latest_by(since) else return self
  Rhythm { first: last + @period, period: @period }
}

proof fn beats_add_up(rhythm: Rhythm, tick: Int) {
  claim beats_counted(rhythm, tick)
    == if tick < rhythm.first { 0 } else { (tick - rhythm.first) / rhythm.period + 1 }

  if tick >= 0 { beats_add_up(rhythm, tick - 1) }
}

// Between two meetings both wheels make whole turns, so all that follows is a repeat.
proof fn meetings_are_regular(first: Wheel, second: Wheel, once: Tick, again: Tick, tick: Tick) {
  require once < again and are_lined_up(first, second, once) and are_lined_up(first, second, again)
  require every other in 1..again { other == once or not are_lined_up(first, second, other) }
  claim are_lined_up(first, second, tick) == (tick >= once and (tick - once) % (again - once) == 0)

  if tick >= once {
    (periods, rest) = ((tick - once) / (again - once), (tick - once) % (again - once))
    repeats(first.teeth, once, again, periods, once + rest)
    repeats(second.teeth, once, again, periods, once + rest)
  }
}

proof fn repeats(teeth: Teeth, once: Tick, again: Tick, periods: Int, tick: Int) {
  require periods >= 0
    and tick >= 0
    and once < again
    and clicked_to(teeth, once) == clicked_to(teeth, again)
  claim clicked_to(teeth, tick + periods * (again - once)) == clicked_to(teeth, tick)

  // The two meetings are treated alike, though the prover can find one of these by itself.
  clicks_go_round(teeth, once)
  clicks_go_round(teeth, again)
  turns = (again + teeth - 1) / teeth - (once + teeth - 1) / teeth

  // The wheel is on the same tooth at both meetings, so it has made whole turns between them.
  prove again - once == turns * teeth
  wheel.whole_turns_change_nothing(teeth, tick, periods * turns)
}
