// The cabinet has a drawer for each habit that a tinkerer can breed for.
import ./beetle { Design, is_flourish }
import ./figure { Shape, draws, figure_of }
import ./meeting { Rhythm }
import ./route { Route }
import ./wheel { Tick }

pub const show_off_period = 24
pub const comet_period = 400

pub type Habit = walks(Shape) | show_off | comet | wallflower

// The habits that come from a beetle's rhythm. It has one of them at most.
pub type Tempo = Habit where it is not :walks(_)

pub const all_tempos: List<Tempo> = [:show_off, :comet, :wallflower]
pub const all_habits: List<Habit> = Shape.all.map(shape => Habit.walks(shape)) + all_tempos

pub fn tempo_of(rhythm: Rhythm?) -> Tempo? {
  match rhythm {
    none => :wallflower
    some(known) if known.period <= show_off_period => :show_off
    some(known) if known.period >= comet_period => :comet
    else => none
  }
}

pub fn Habit.title(self) -> Str {
  match self {
    :walks(shape) => shape.title
    :show_off => "Show-off"
    :comet => "Comet"
    :wallflower => "Wallflower"
  }
}

// A habit, and the tick by which the beetle has shown it.
pub data Feat { habit: Habit, tick: Tick }

// The first beetle that showed a habit. It stays in the cabinet after the beetle is retired.
pub data Specimen { habit: Habit, name: Text, design: Design }

spec fn is_first_flourish(design: Design, since: Tick, tick: Tick) -> Bool {
  tick > since
    and is_flourish(design, tick)
    and every sooner in since + 1..tick { not is_flourish(design, sooner) }
}

spec fn flourishes_again(design: Design, tick: Tick, within: Int) -> Bool {
  any later in tick + 1..=tick + within { is_flourish(design, later) }
}

// Whether a beetle really has this habit, and first shows it on this tick, if its rubies have been
// where they are `since` that one. The periods are written out, so that a slip in a constant above
// can't change the rule too.
pub spec fn is_true_feat(design: Design, since: Tick, feat: Feat) -> Bool {
  match feat.habit {
    :walks(shape) => {
      figure = figure_of(Route(design.gait()))
      shape == figure.shape and feat.tick == figure.ticks
    }
    :show_off =>
      is_first_flourish(design, since, feat.tick) and flourishes_again(design, feat.tick, 24)
    :comet =>
      is_first_flourish(design, since, feat.tick) and not flourishes_again(design, feat.tick, 399)
    :wallflower => feat.tick == since + design.train.wheels[0].teeth * design.train.wheels[3].teeth
      and every tick: Tick { not is_flourish(design, tick) }
  }
}

// Whether a beetle has this habit, whenever it may show it.
pub spec fn has_habit(design: Design, habit: Habit) -> Bool {
  match habit {
    :walks(shape) => draws(design.gait(), shape)
    :show_off => design.rhythm() is some(rhythm) and rhythm.period <= 24
    :comet => design.rhythm() is some(rhythm) and rhythm.period >= 400
    :wallflower => design.rhythm() is none
  }
}

pub fn feats_of(design: Design, since: Tick = 0) -> List<Feat> {
  claim every feat: Feat { result.has(feat) == is_true_feat(design, since, feat) }
  claim every habit: Habit {
    result.any(feat => feat.habit == habit) == has_habit(design, habit)
  }

  figure = figure_of(Route(design.gait()))
  var feats: List<Feat> = [Feat { habit: :walks(figure.shape), tick: figure.ticks }]
  rhythm = design.rhythm_after(since)
  shown_on = if rhythm is some(known) {
    prove every tick: Tick {
      is_first_flourish(design, since, tick) == (tick == known.first)
    }

    proof is_next_a_period_on(design, known.first, known.period)
    known.first
  } else {
    // In this many ticks the two rubies have stood in every way that they ever will.
    since + design.train.wheel(:step).teeth * design.train.wheel(:wings).teeth
  }

  if tempo_of(rhythm) is some(tempo) { feats.push(Feat { habit: tempo, tick: shown_on }) }
  feats
}

// This holds even of a flourish so late that the next one's tick is too large for 64 bits.
proof fn is_next_a_period_on(design: Design, tick: Tick, period: Int) {
  require is_flourish(design, tick) and design.rhythm()?.period == period
  claim is_flourish(design, tick + period)
  claim every later in tick + 1..tick + period { not is_flourish(design, later) }

  (step, wings) = (design.train.wheels[0], design.train.wheels[3])
  if design.rhythm() is some(rhythm) {
    prove is_flourish(design, rhythm.first) and is_flourish(design, rhythm.first + period)
    prove every later in tick + 1..=tick + period {
      is_flourish(design, later) == (later == tick + period)
    } by {
      wheel.goes_on_alike(step.teeth, rhythm.first, tick, later - tick)
      wheel.goes_on_alike(wings.teeth, rhythm.first, tick, later - tick)
      prove is_flourish(design, rhythm.first + (later - tick)) == (later == tick + period)
    }
  }
}
