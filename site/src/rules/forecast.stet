// Works out what a couple's young could be, before any are hatched.
import ./aim { Aim, Tally, Traits, has_aim }
import ./beetle { Design, Hue }
import ./cabinet { Tempo, tempo_of }
import ./figure { Shape, draws, shape_of }
import ./mixture {
  Couple, Mixture, Parent, Part, Wishes, all_mixtures, all_parts, all_sources, code_of, follows,
  is_fair, wheels_at,
}
import ./route { Gait }

// This is the model: build the very beetle, and look at it. Its color makes no difference.
pub spec fn is_open(couple: Couple, wishes: Wishes, aim: Aim, mixture: Mixture) -> Bool {
  wishes.allow(mixture) and gives(couple, mixture, aim)
}

spec fn gives(couple: Couple, mixture: Mixture, aim: Aim) -> Bool {
  opaque

  couple.assemble(mixture, 0) returns _
    and couple.assemble(mixture, 0) is some(young)
    and has_aim(young, aim)
}

// A path takes only three parts, a rhythm two and a fit five, so each is worked out once for all
// the mixtures that share those. The lists are indexed by the parts' octal digits.
pub type Chart {
  pub readonly couple: Couple,
  shapes: List<Shape>,
  tempos: List<Tempo?>,
  has_room: List<Bool>,
}
  claim @shapes.size == 2 * 64 and every code, shape in @shapes {
    every other: Shape { draws(gait_at(@couple, code), other) == (other == shape) }
  }
  claim @tempos.size == 64 and every code, tempo in @tempos { tempo == tempo_at(@couple, code) }
  claim @has_room.size == 2 * 4096
    and every code, has_room in @has_room { has_room == has_room_at(@couple, code) }

pub fn Chart.new(couple: Couple) -> Chart {
  claim result.couple == couple

  Chart {
    couple,
    shapes: List.filled_by(2 * 64, code => shape_of(gait_at(couple, code))),
    tempos: List.filled_by(64, code => tempo_at(couple, code)),
    has_room: List.filled_by(2 * 4096, code => has_room_at(couple, code)),
  }
}

fn gait_at(couple: Couple, code: Int) -> Gait {
  couple.gait(all_sources[code / 8 % 8], all_sources[code % 8], Parent.all[code / 64])
}

fn tempo_at(couple: Couple, code: Int) -> Tempo? {
  tempo_of(couple.rhythm(all_sources[code / 8], all_sources[code % 8]))
}

fn has_room_at(couple: Couple, code: Int) -> Bool {
  wheels = wheels_at(code % 4096)
  couple.assemble(Mixture { wheels, swivel: :mother, shell: Parent.all[code / 4096] }, 0)
    is not none
}

pub fn Chart.fits(self, mixture: Mixture) -> Bool {
  claim result == (@couple.assemble(mixture, 0) is not none)

  @has_room[4096 * Int(mixture.shell) + code_of(mixture.wheels)]
}

pub fn Chart.traits_of(self, mixture: Mixture) -> Traits {
  claim every hue: Hue {
    if @couple.assemble(mixture, hue) is some(young) {
      every aim: Aim { aim.is_met_by(result) == has_aim(young, aim) }
    }
  }

  [step, turn, _, wings] = mixture.wheels
  prove gait_at(@couple, 64 * Int(mixture.swivel) + 8 * step.digit() + turn.digit())
    == @couple.gait(step, turn, mixture.swivel)
  Traits {
    shape: @shapes[64 * Int(mixture.swivel) + 8 * step.digit() + turn.digit()],
    tempo: @tempos[8 * step.digit() + wings.digit()],
  }
}

// Builds the young, which turns out just as the chart says.
pub fn Chart.assemble(self, mixture: Mixture, hue: Hue) -> Design? {
  claim (result is not none) == @fits(mixture)
  claim if result is some(young) {
    every aim: Aim { has_aim(young, aim) == aim.is_met_by(@traits_of(mixture)) }
  }

  @couple.assemble(mixture, hue)
}

fn Chart.fits_aim(self, mixture: Mixture, aim: Aim) -> Bool {
  claim result == gives(@couple, mixture, aim)

  @fits(mixture) and aim.is_met_by(@traits_of(mixture))
}

// The open mixtures.
pub fn Chart.open(self, wishes: Wishes, aim: Aim) -> List<Mixture> {
  claim every mixture: Mixture {
    result.has(mixture) == is_open(@couple, wishes, aim, mixture)
  }

  claim result == all_mixtures().filter(mixture => is_open(@couple, wishes, aim, mixture))

  all_mixtures().filter(mixture => wishes.allow(mixture) and @fits_aim(mixture, aim))
}

// Counts the open mixtures, by the habits that they have.
pub fn Chart.tally(self, wishes: Wishes, aim: Aim) -> Tally {
  claim every further: Aim {
    result.count(further) == all_mixtures().count(mixture => {
      is_open(@couple, wishes, aim, mixture) and is_open(@couple, wishes, further, mixture)
    })
  }

  open = @open(wishes, aim)
  traits = open.map(mixture => @traits_of(mixture))
  prove every further: Aim {
    traits.count(it => further.is_met_by(it))
      == open.count(mixture => is_open(@couple, wishes, further, mixture))
  } by {
    prove every mixture in open {
      further.is_met_by(@traits_of(mixture)) == is_open(@couple, wishes, further, mixture)
    }
  }

  Tally(traits)
}

pub type Obstacle = unfair | no_room | off_aim

// Whether this is the first reason why nothing is open, or none if something is.
pub spec fn is_reason(couple: Couple, wishes: Wishes, aim: Aim, obstacle: Obstacle?) -> Bool {
  has_fair = any mixture: Mixture { is_fair(mixture.wheels) and wishes.allow(mixture) }
  has_room = any mixture: Mixture { is_open(couple, wishes, Aim {}, mixture) }
  has_open = any mixture: Mixture { is_open(couple, wishes, aim, mixture) }
  match obstacle {
    some(:unfair) => not has_fair
    some(:no_room) => has_fair and not has_room
    some(:off_aim) => has_room and not has_open
    none => has_open
  }
}

pub fn Chart.obstacle(self, wishes: Wishes, aim: Aim) -> Obstacle? {
  claim is_reason(@couple, wishes, aim, result)

  wished = wishes.mixtures()
  if wished.is_empty() { return :unfair }
  if not wished.any(mixture => @fits(mixture)) { return :no_room }
  if not wished.any(mixture => @fits_aim(mixture, aim)) { return :off_aim }
  none
}

// The parts that aren't picked, and would leave nothing open if they were pressed.
pub fn Chart.dead_ends(self, wishes: Wishes, aim: Aim) -> List<Part> {
  claim every part: Part {
    result.has(part)
      == (not wishes.has(part) and every mixture: Mixture {
        not is_open(@couple, wishes.after_pressing(part), aim, mixture)
      })
  }

  aimed = @open(Wishes {}, aim)
  prove every mixture: Mixture { aimed.has(mixture) == gives(@couple, mixture, aim) }
  prove every part: Part { all_parts.has(part) }
  all_parts.filter(
    part => not wishes.has(part) and not grants_any(wishes.after_pressing(part), aimed)
  )
}

fn grants_any(wishes: Wishes, mixtures: [Mixture]) -> Bool {
  claim result == any mixture: Mixture { mixtures.has(mixture) and wishes.allow(mixture) }

  mixtures.any(mixture => wishes.allow(mixture))
}

// Any hatchling that follows the picks has the very walk and rhythm that the forecast gave.
pub proof fn young_are_as_forecast(
  young: Design,
  couple: Couple,
  wishes: Wishes,
  mixture: Mixture,
) {
  require follows(young, couple, mixture) and wishes.allow(mixture)
  claim if wishes.wheels is [some(step), some(turn), _, _] and wishes.swivel is some(swivel) {
    young.gait() == couple.gait(step, turn, swivel)
  }

  claim if wishes.wheels is [some(step), _, _, some(wings)] {
    young.rhythm() == couple.rhythm(step, wings)
  }
}
