// The cabinet has a drawer for each habit that a tinkerer can breed for.
import ./beetle { Design }
import ./figure { Shape, figure_of }
import ./route { Route }
import ./wheel { Tick }

pub const show_off_period = 24
pub const comet_period = 400

pub type Habit = walks(Shape) | show_off | comet | wallflower

pub const all_habits: List<Habit> =
  Shape.all.map(shape => Habit.walks(shape)) + [Habit.show_off, Habit.comet, Habit.wallflower]

pub fn Habit.title(self) -> Str {
  match self {
    :walks(shape) => shape.title
    :show_off => "Show-off"
    :comet => "Comet"
    :wallflower => "Wallflower"
  }
}

// A habit, and the tick by which the beetle has shown it.
pub data Feat { habit: Habit, tick: Tick }

// The first beetle that showed a habit. It stays in the cabinet after the beetle is retired.
pub data Specimen { habit: Habit, name: Text, design: Design }

pub fn feats_of(design: Design) -> List<Feat> {
  figure = figure_of(Route(design.gait()))
  var feats: List<Feat> = [Feat { habit: :walks(figure.shape), tick: figure.ticks }]
  if design.rhythm() is some(rhythm) {
    if rhythm.period <= show_off_period {
      feats.push(Feat { habit: :show_off, tick: rhythm.first })
    }

    if rhythm.period >= comet_period { feats.push(Feat { habit: :comet, tick: rhythm.first }) }
  } else {
    // By this tick the two rubies have stood in every way that they ever will.
    span = design.train.wheel(:step).teeth * design.train.wheel(:wings).teeth
    feats.push(Feat { habit: :wallflower, tick: span })
  }

  feats
}
