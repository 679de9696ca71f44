// How a beetle holds its legs, eyelids and wings. This only eases the rules' whole ticks into
// motion, and nothing here is ever fed back into them.
import ../rules/beetle { Design }
import ../rules/meeting { Rhythm }
import ../rules/wheel { Tick }

// The moment that's on the screen. The moves of `tick` have played out when `progress` reaches 1.
pub data Instant { tick: Tick, progress: F64 = 1.0 }

pub fn Instant.previous(self) -> Tick { max(@tick - 1, 0) }

pub fn mix(from: F64, to: F64, share: F64) -> F64 { from + (to - from) * share }

// `stride` is 1 or -1 by which legs are forward, `key` is the winding key's angle, and the rest
// go from 0 at rest to 1.
pub data Stance {
  stride: F64 = 0.0,
  key: F64 = 0.0,
  blink: F64 = 0.0,
  wings: F64 = 0.0,
  flourish: F64 = 0.0,
}

pub fn stance_at(design: Design, rhythm: Rhythm?, now: Instant) -> Stance {
  before = stance_on(design, rhythm, now.previous())
  after = stance_on(design, rhythm, now.tick)
  Stance {
    stride: mix(before.stride, after.stride, now.progress),
    key: 6.0 * (F64(now.tick % 60) + now.progress),
    blink: mix(before.blink, after.blink, now.progress),
    wings: mix(before.wings, after.wings, now.progress),
    flourish: mix(before.flourish, after.flourish, now.progress),
  }
}

const flourish_ticks = 14

fn stance_on(design: Design, rhythm: Rhythm?, tick: Tick) -> Stance {
  since_flourish = if rhythm is some(known) { known.ticks_since(tick) } else { none }
  Stance {
    stride: if design.train.wheel(:step).trips_by(tick) % 2 == 0 { 1.0 } else { -1.0 },
    blink: fading(design.train.wheel(:blink).ticks_since_trip(tick), over: 2),
    wings: wings_on(design, rhythm, tick),
    flourish: fading(since_flourish, over: flourish_ticks),
  }
}

// A flourish opens the wings wider, and for longer. Either way they're folded before the next peg
// comes, so that it's seen to open them.
fn wings_on(design: Design, rhythm: Rhythm?, tick: Tick) -> F64 {
  wheel = design.train.wheel(:wings)
  ago = wheel.ticks_since_trip(tick) else return 0.0
  opened = tick - ago
  is_flourish = rhythm is some(known) and known.ticks_since(opened) == 0
  (width, longest) = if is_flourish { (1.0, flourish_ticks) } else { (0.6, 4) }
  var held = 1
  while held < longest and not wheel.trips_at(opened + held + 1) { held += 1 }
  width * fading(ago, over: held)
}

// This is 1 on the tick of an action, and is back to 0 `over` that many ticks.
fn fading(ticks_ago: Int?, over: Int) -> F64 {
  spent = F64(min(ticks_ago else over, over)) / F64(over)
  1.0 - spent * spent
}
