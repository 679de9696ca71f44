// The ways in which two parents' parts can be shared out to one of their young.
import json { Json }
import ./beetle { Design, Hue }
import ./meeting { Rhythm }
import ./route { Gait }
import ./train { Job }
import ./wheel { Wheel }

pub type Parent = mother | father

pub data Couple { mother: Design, father: Design }

pub fn Couple.of(self, parent: Parent) -> read Design {
  if parent == :mother { @mother } else { @father }
}

// One of the couple's eight wheels. In the young it may have another job.
pub data Source { parent: Parent, job: Job }

pub const all_sources: List<Source> =
  Parent.all.flat_map(parent => Job.all.map(job => Source { parent, job }))

pub fn Couple.wheel(self, source: Source) -> read Wheel {
  @of(source.parent).train.wheel(source.job)
}

// How any young with these parts will walk.
pub fn Couple.gait(self, step: Source, turn: Source, swivel: Parent) -> Gait {
  Gait { legs: @wheel(step), steering: @wheel(turn), swivel: @of(swivel).swivel }
}

// When any young with these wheels will flourish.
pub fn Couple.rhythm(self, step: Source, wings: Source) -> Rhythm? {
  meeting.rhythm(@wheel(step), @wheel(wings))
}

// Where each part comes from. The wheels are in the order of their new jobs.
pub data Mixture { wheels: [Source; 4], swivel: Parent, shell: Parent }

pub Mixture is Json

// Both parents give at least one wheel, and no wheel is given twice.
pub fn is_fair(wheels: [Source; 4]) -> Bool {
  wheels.any(source => source.parent == :mother)
    and wheels.any(source => source.parent == :father)
    and wheels.all(source => wheels.count(other => other == source) == 1)
}

spec fn has_wheel(design: Design, wheel: Wheel) -> Bool {
  any job: Job { design.train.wheel(job) == wheel }
}

// Nothing in the young is new, down to the last peg, and it has a wheel from each parent.
pub spec fn is_child(young: Design, mother: Design, father: Design) -> Bool {
  (every job: Job {
    has_wheel(mother, young.train.wheel(job)) or has_wheel(father, young.train.wheel(job))
  })
    and (any job: Job { has_wheel(mother, young.train.wheel(job)) })
    and (any job: Job { has_wheel(father, young.train.wheel(job)) })
    and (young.swivel == mother.swivel or young.swivel == father.swivel)
    and (young.train.shell == mother.train.shell or young.train.shell == father.train.shell)
}

// Whether each part is just the one that the mixture names.
pub spec fn follows(young: Design, couple: Couple, mixture: Mixture) -> Bool {
  (every at, source in mixture.wheels {
    young.train.wheels[at] == giver(couple, source.parent).train.wheels[Int(source.job)]
  })
    and young.swivel == giver(couple, mixture.swivel).swivel
    and young.train.shell == giver(couple, mixture.shell).train.shell
}

spec fn giver(couple: Couple, parent: Parent) -> Design {
  match parent {
    :mother => couple.mother
    :father => couple.father
  }
}

pub spec fn gives_none_twice(mixture: Mixture) -> Bool {
  every later in 0..4 {
    every earlier in 0..later { mixture.wheels[earlier] != mixture.wheels[later] }
  }
}

// Returns none if the mixture isn't fair, or its wheels don't fit its shell.
pub fn Couple.assemble(self, mixture: Mixture, hue: Hue) -> Design? {
  claim if result is some(young) { is_child(young, @mother, @father) }
  claim if result is some(young) { follows(young, self, mixture) and gives_none_twice(mixture) }

  if not is_fair(mixture.wheels) { return none }
  [step, turn, blink, wings] = mixture.wheels
  wheels: [Wheel; 4] = [@wheel(step), @wheel(turn), @wheel(blink), @wheel(wings)]
  fitted = try train.fit(@of(mixture.shell).train.shell, wheels)
  Design { train: fitted, swivel: @of(mixture.swivel).swivel, hue }
}

// The parts that the tinkerer has picked by hand. The rest are left to chance.
pub data Wishes { wheels: [Source?; 4] = [none; 4], swivel: Parent? = none, shell: Parent? = none }

pub fn Wishes.allow(self, mixture: Mixture) -> Bool {
  claim result
    == ((every at, wished in @wheels {
      if wished is some(source) { mixture.wheels[at] == source }
    })
      and (if @swivel is some(parent) { mixture.swivel == parent })
      and (if @shell is some(parent) { mixture.shell == parent }))

  Job.all.all(job => @wheels[Int(job)] is none or @wheels[Int(job)] == mixture.wheels[Int(job)])
    and (@swivel is none or @swivel == mixture.swivel)
    and (@shell is none or @shell == mixture.shell)
}

// One of the things that can be picked.
pub type Part = wheel(job: Job, source: Source) | swivel(Parent) | shell(Parent)

pub const all_parts: List<Part> = Job.all.flat_map(
  job => all_sources.map(source => Part.wheel(job, source))
) + Parent.all.flat_map(parent => [Part.swivel(parent), Part.shell(parent)])

pub fn Wishes.has(self, part: Part) -> Bool {
  match part {
    :wheel(job, source) => @wheels[Int(job)] == source
    :swivel(parent) => @swivel == parent
    :shell(parent) => @shell == parent
  }
}

// What the wishes become when this part is pressed, which picks it or puts it back. A wheel can
// only do one job, so picking it for one takes it from any other.
pub fn Wishes.after_pressing(self, part: Part) -> Wishes {
  claim result.has(part) != @has(part)

  var changed = self
  is_picked = @has(part)
  match part {
    :wheel(job, source) => {
      for edit wished in changed.wheels {
        if wished == source { wished = none }
      }

      if not is_picked { changed.wheels[Int(job)] = source }
    }
    :swivel(parent) => changed.swivel = if is_picked { none } else { parent }
    :shell(parent) => changed.shell = if is_picked { none } else { parent }
  }

  changed
}

// Every fair mixture that the wishes allow.
pub fn Wishes.mixtures(self) -> List<Mixture> {
  claim every mixture: Mixture {
    result.has(mixture) == (is_fair(mixture.wheels) and @allow(mixture))
  }

  all_mixtures().filter(mixture => @allow(mixture))
}

// A source's place in `all_sources`.
pub fn Source.digit(self) -> Int { 4 * Int(@parent) + Int(@job) }

pub fn code_of(wheels: [Source; 4]) -> Int {
  claim 0 <= result < 4096 and wheels_at(result) == wheels

  512 * wheels[0].digit() + 64 * wheels[1].digit() + 8 * wheels[2].digit() + wheels[3].digit()
}

// Each of a code's four octal digits picks one of the eight wheels.
pub fn wheels_at(code: Int) -> [Source; 4] {
  [
    all_sources[code / 512],
    all_sources[code / 64 % 8],
    all_sources[code / 8 % 8],
    all_sources[code % 8],
  ]
}

// Each fair mixture, once.
pub fn all_mixtures() -> List<Mixture> {
  claim every mixture: Mixture { result.has(mixture) == is_fair(mixture.wheels) }
  claim every mixture: Mixture { result.count(other => other == mixture) <= 1 }

  var found = List<Mixture>()
  for code in 0..8 * 8 * 8 * 8 {
    invariant every mixture: Mixture {
      is_due = is_fair(mixture.wheels) and code_of(mixture.wheels) < code
      found.has(mixture) == is_due and found.count(other => other == mixture) == Int(is_due)
    }

    wheels = wheels_at(code)
    prove code_of(wheels) == code
    if not is_fair(wheels) { continue }
    found.push(Mixture { wheels, swivel: :mother, shell: :mother })
    found.push(Mixture { wheels, swivel: :mother, shell: :father })
    found.push(Mixture { wheels, swivel: :father, shell: :mother })
    found.push(Mixture { wheels, swivel: :father, shell: :father })
  }

  found
}
