// The habits that a tinkerer can aim to breed.
import ./beetle { Design }
import ./cabinet { Habit, Tempo, has_habit }
import ./figure { Shape }

// All of one beetle's habits.
pub data Traits { shape: Shape, tempo: Tempo? }

// What's none may turn out any way.
pub data Aim { shape: Shape? = none, tempo: Tempo? = none }

pub fn Aim.is_met_by(self, traits: Traits) -> Bool {
  (@shape is none or @shape == traits.shape) and (@tempo is none or @tempo == traits.tempo)
}

pub spec fn has_aim(design: Design, aim: Aim) -> Bool {
  (if aim.shape is some(shape) { has_habit(design, :walks(shape)) })
    and (if aim.tempo is some(tempo) { has_habit(design, tempo) })
}

pub fn aim_for(habit: Habit) -> Aim {
  claim every design: Design { has_aim(design, result) == has_habit(design, habit) }

  if habit is :walks(shape) { Aim { shape } } else { Aim { tempo: habit } }
}

// How many of some beetles meet each aim that there could be.
pub type Tally { counts: [Int; 52] }

// There are twelve figures and three tempos, and either may be left out.
fn Aim.slot(self) -> Int {
  4 * (@shape.map(shape => Int(shape) + 1) else 0)
    + (@tempo.map(tempo => place_of(tempo) + 1) else 0)
}

// A forecast asks this thousands of times, which is too often to search `all_tempos`.
table place_of(tempo: Tempo) -> Int {
  :show_off   => 0
  :comet      => 1
  :wallflower => 2
  :walks(_)   => never
}

pub fn Tally.new(all: [Traits]) -> Tally {
  claim every aim: Aim {
    result.count(aim) == all.count(traits => aim.is_met_by(traits))
  }

  var counts = [0; 52]
  for traits in all {
    counts[Aim {}.slot()] += 1
    counts[Aim { shape: traits.shape }.slot()] += 1
    if traits.tempo is some(tempo) {
      counts[Aim { tempo }.slot()] += 1
      counts[Aim { shape: traits.shape, tempo }.slot()] += 1
    }
  }

  Tally { counts }
}

pub fn Tally.count(self, aim: Aim) -> Int { @counts[aim.slot()] }
