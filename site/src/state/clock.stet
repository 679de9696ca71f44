// Turns the time that passes on the screen into whole ticks for the colony. All that a tick
// sets off starts here: it's added to the nest, played on the music box, and drawn as a move.
import ../drawing/stance { Instant, Stance, stance_at }
import ../rules/beetle { Beetle }
import ../rules/meeting { Rhythm }
import ../rules/wheel { Tick }
import ./colony
import ./music
import ./rooms
import ./saving
import ./tending

pub table Speed | title: Str | ticks_a_second: Int {
  slow          | "Slow"     | 2
  steady        | "Steady"   | 8
  brisk         | "Brisk"    | 32
  whirring      | "Whirring" | 160
}

pub var speed = Speed.steady
pub var is_running = not Window.matches_media("(prefers-reduced-motion: reduce)")

// How far the latest tick's moves have played out.
var progress = 1.0

// A beetle, and the tick whose moves it's making.
data Mover { id: Int, tick: Tick }

// Only these are drawn part of the way through a tick. Any other beetle is at rest.
var movers: List<Mover> = []

pub fn set_speed(chosen: Speed) { @speed = chosen }

// A window that only watches keeps its pause as it was, for when it takes over.
fn set_running(is_running: Bool) {
  if tending.is_here { @is_running = is_running }
}

pub fn pause() { set_running(false) }

pub fn toggle() { set_running(not @is_running) }

pub fn tick_once() {
  pause()
  run(1)
}

fn run(ticks: Size) { with_music(() => saving.add_ticks(ticks)) }

// Runs just this beetle ahead.
pub fn skip_to(id: Int, tick: Int) { with_music(() => colony.run_to(id, tick)) }

// Calls `run_on`, and plays the tick that it takes the beetle on the bench to. Watching the
// beetle's count wouldn't do, since another window's save changes that too.
fn with_music(run_on: fn()) {
  before = rooms.on_bench.motor.ticks
  run_on()
  if rooms.on_bench.motor.ticks > before and not @is_blurred { music.play(rooms.on_bench) }
}

// A hidden tab gets no frames, and the colony rests meanwhile, so a longer gap counts as this one.
const longest_frame_ms = 250.0

task keep_time {
  run while @is_running and tending.is_here

  on_exit(() => @progress = 1.0)
  var owed = 0.0
  var last_frame = await Window.next_frame()
  loop {
    now = await Window.next_frame()
    owed += min(now - last_frame, longest_frame_ms) * F64(@speed.ticks_a_second) / 1000.0
    last_frame = now
    due = owed.floor().to_int_clamped(0, 1000)
    owed -= F64(due)
    if due > 0 { begin_moves(due) }

    // Each tick's moves are quick, and leave a short rest before the next, as an escapement does.
    if due > 0 or @progress < 1.0 { @progress = eased(min(owed / 0.8, 1.0)) }
  }
}

fn begin_moves(ticks: Size) {
  before = colony.nest.beetles.map(mover_of)
  run(ticks)

  // One that has just run down is drawn at rest at once. As a mover it would go on moving though it
  // has stopped, and wouldn't stay still if it were wound before the next tick.
  running = colony.nest.beetles.filter(beetle => beetle.motor.is_running())
  @movers = running.map(mover_of).filter(mover => not before.has(mover))
}

fn mover_of(beetle: Beetle) -> Mover { Mover { id: beetle.id, tick: beetle.motor.ticks } }

fn eased(share: F64) -> F64 { share * share * (3.0 - 2.0 * share) }

// At full speed the wings, eyes and levers would strobe, so they're drawn at rest.
pub live is_blurred = @is_running and @speed == :whirring

pub fn now_for(beetle: Beetle) -> Instant {
  Instant {
    tick: beetle.motor.ticks,
    progress: if @movers.has(mover_of(beetle)) { @progress } else { 1.0 },
  }
}

pub fn stance_of(beetle: Beetle, rhythm: Rhythm?) -> Stance {
  stance = stance_at(beetle.design, rhythm, now_for(beetle))
  if not beetle.motor.is_running() { return Stance { ..stance, blink: 1.0 } }
  if @is_blurred { Stance { stride: stance.stride, key: stance.key } } else { stance }
}
