// Works out what a couple's young could be, before any are hatched.
import ./aim { Aim, Tally, Tempo, Traits, has_aim, tempo_of }
import ./beetle { Hue }
import ./figure { Shape, figure_of }
import ./mixture {
  Couple, Mixture, Parent, Part, Wishes, all_mixtures, all_parts, all_sources, code_of, is_fair,
  wheels_at,
}
import ./route { Route }

// This is the model: build the very beetle, and look at it. Its color makes no difference.
pub spec fn is_open(couple: Couple, wishes: Wishes, aim: Aim, mixture: Mixture) -> Bool {
  couple.assemble(mixture, 0) is some(young) and wishes.allow(mixture) and has_aim(young, aim)
}

// A path takes only three parts, a rhythm two and a fit five, so each is worked out once for all
// the mixtures that share those. The lists are indexed by the parts' octal digits.
pub type Chart {
  pub readonly couple: Couple,
  shapes: List<Shape>,
  tempos: List<Tempo?>,
  has_room: List<Bool>,
}
  claim @shapes.size == 2 * 64 and every code, shape in @shapes { shape == shape_at(@couple, code) }
  claim @tempos.size == 64 and every code, tempo in @tempos { tempo == tempo_at(@couple, code) }
  claim @has_room.size == 2 * 4096
    and every code, has_room in @has_room { has_room == has_room_at(@couple, code) }

pub fn Chart.new(couple: Couple) -> Chart {
  claim result.couple == couple

  Chart {
    couple,
    shapes: List.filled_by(2 * 64, code => shape_at(couple, code)),
    tempos: List.filled_by(64, code => tempo_at(couple, code)),
    has_room: List.filled_by(2 * 4096, code => has_room_at(couple, code)),
  }
}

fn shape_at(couple: Couple, code: Int) -> Shape {
  gait = couple.gait(all_sources[code / 8 % 8], all_sources[code % 8], Parent.all[code / 64])
  figure_of(Route(gait)).shape
}

fn tempo_at(couple: Couple, code: Int) -> Tempo? {
  tempo_of(couple.rhythm(all_sources[code / 8], all_sources[code % 8]))
}

fn has_room_at(couple: Couple, code: Int) -> Bool {
  wheels = wheels_at(code % 4096)
  couple.assemble(Mixture { wheels, swivel: :mother, shell: Parent.all[code / 4096] }, 0)
    is not none
}

pub fn Chart.fits(self, mixture: Mixture) -> Bool {
  claim result == (@couple.assemble(mixture, 0) is not none)

  @has_room[4096 * Int(mixture.shell) + code_of(mixture.wheels)]
}

pub fn Chart.traits_of(self, mixture: Mixture) -> Traits {
  claim every hue: Hue {
    if @couple.assemble(mixture, hue) is some(young) {
      every aim: Aim { aim.is_met_by(result) == has_aim(young, aim) }
    }
  }

  [step, turn, _, wings] = mixture.wheels
  Traits {
    shape: @shapes[64 * Int(mixture.swivel) + 8 * step.digit() + turn.digit()],
    tempo: @tempos[8 * step.digit() + wings.digit()],
  }
}

fn Chart.fits_aim(self, mixture: Mixture, aim: Aim) -> Bool {
  claim result == is_open(@couple, Wishes {}, aim, mixture)

  @fits(mixture) and aim.is_met_by(@traits_of(mixture))
}

// The open mixtures.
pub fn Chart.open(self, wishes: Wishes, aim: Aim) -> List<Mixture> {
  claim every mixture: Mixture {
    result.has(mixture) == is_open(@couple, wishes, aim, mixture)
  }

  wishes.mixtures().filter(mixture => @fits_aim(mixture, aim))
}

// Counts the open mixtures, by the habits that they have.
pub fn Chart.tally(self, wishes: Wishes, aim: Aim) -> Tally {
  claim every further: Aim {
    result.count(further) == all_mixtures().count(mixture => {
      is_open(@couple, wishes, aim, mixture) and is_open(@couple, wishes, further, mixture)
    })
  }

  Tally(@open(wishes, aim).map(mixture => @traits_of(mixture)))
}

pub type Obstacle = unfair | no_room | off_aim

// Whether this is the first reason why nothing is open, or none if something is.
pub spec fn is_reason(couple: Couple, wishes: Wishes, aim: Aim, obstacle: Obstacle?) -> Bool {
  has_fair = any mixture: Mixture { is_fair(mixture.wheels) and wishes.allow(mixture) }
  has_room = any mixture: Mixture { is_open(couple, wishes, Aim {}, mixture) }
  has_open = any mixture: Mixture { is_open(couple, wishes, aim, mixture) }
  match obstacle {
    some(:unfair) => not has_fair
    some(:no_room) => has_fair and not has_room
    some(:off_aim) => has_room and not has_open
    none => has_open
  }
}

pub fn Chart.obstacle(self, wishes: Wishes, aim: Aim) -> Obstacle? {
  claim is_reason(@couple, wishes, aim, result)

  wished = wishes.mixtures()
  if wished.is_empty() { return :unfair }
  if not wished.any(mixture => @fits(mixture)) { return :no_room }
  if not wished.any(mixture => @fits_aim(mixture, aim)) { return :off_aim }
  none
}

// The parts that aren't picked, and would leave nothing open if they were pressed.
pub fn Chart.dead_ends(self, wishes: Wishes, aim: Aim) -> List<Part> {
  claim every part: Part {
    result.has(part)
      == (not wishes.has(part) and every mixture: Mixture {
        not is_open(@couple, wishes.after_pressing(part), aim, mixture)
      })
  }

  aimed = @open(Wishes {}, aim)
  all_parts.filter(part => {
    pressed = wishes.after_pressing(part)
    not wishes.has(part) and not aimed.any(mixture => pressed.allow(mixture))
  })
}
