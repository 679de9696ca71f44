// How a hatchling or a stray joins the nest.
part of nest

import ../names { unused_name }
import ../stray { stray_design }

// Whether each beetle that's marked as bred was so already, or has come from the clutch.
spec fn only_young_are_bred(before: Nest, after: Nest) -> Bool {
  every beetle in after.beetles {
    if beetle.origin is :bred(_, _) {
      before.beetles.any(was => was.id == beetle.id and was.origin == beetle.origin)
        or (before.clutch is some(clutch)
          and clutch.hatchlings.any(it => it.young.design == beetle.design))
    }
  }
}

// Whether there's one more beetle, wound and oiled on its tick 0, and the rest are as they were.
spec fn has_joined(before: [Beetle], after: [Beetle], id: Int) -> Bool {
  after.size == before.size + 1
    and after[..before.size] == before
    and after[before.size].id == id
    and after[before.size].motor == Motor { ticks: 0, spring: full_spring, oil: full_oil }
}

// Moves a hatchling into the nest, wound and oiled, and returns its id.
pub fn Nest.keep(edit self, name: Str) -> Int? {
  // One that's waiting is turned away only by a full nest.
  spec is_waiting = old @clutch is some(clutch)
    and any hatchling in clutch.hatchlings { hatchling.name == name and hatchling.kept_as is none }
  claim (result is not none) == (is_waiting and old @beetles.size < compartments)
  claim if result is none { identical(self, old self) }
  claim if result is some(id) { has_joined(old @beetles, @beetles, id) }
  claim if result is not none { @beetles.last()?.origin is some(:bred(_, _)) }
  claim @specimens == old @specimens

  // Just the one that has moved is marked as kept, so it can't be had twice, and the rest still
  // can.
  claim if result is some(id) {
    old @clutch is some(before) and @clutch is some(after) and any at, was in before.hatchlings {
      was.name == name
        and was.kept_as is none
        and @beetles.last()?.design == was.young.design
        and after.hatchlings[at] == Hatchling { ..was, kept_as: id }
        and every other, left in before.hatchlings {
          other == at or after.hatchlings[other] == left
        }
    }
  }

  // Those that are still waiting keep their parts too.
  claim if old @clutch is some(before) {
    @clutch is some(after)
      and after.hatchlings.size == before.hatchlings.size
      and every at, was in before.hatchlings { after.hatchlings[at].young == was.young }
  }

  var clutch = try @clutch
  at = try clutch.hatchlings.find_where(it => it.name == name and it.kept_as is none)
  origin = Origin.bred(mother: clutch.mother, father: clutch.father)
  id = try @add(name, clutch.hatchlings[at].young.design, origin, clutch.generation)
  clutch.hatchlings[at].kept_as = id
  @clutch = clutch
  id
}

pub fn Nest.take_in_stray(edit self, seed: Int) -> Int? {
  claim keep_shelves(old self, self)
  claim (result is none) == (old @beetles.size == compartments)
  claim if result is none { identical(self, old self) }
  claim if result is some(id) { has_joined(old @beetles, @beetles, id) }
  claim if result is not none { @beetles.last()?.origin == :stray }

  @add(unused_name(seed, @names_in_use()), stray_design(seed), :stray, 1)
}

fn Nest.add(edit self, name: Str, design: Design, origin: Origin, generation: Int) -> Int? {
  if @is_full() { return none }
  feats = if origin is :bred(_, _) { feats_of(design) } else { List<Feat>() }
  @beetles.push(Beetle { id: @next_id, name, design, origin, generation, feats })
  @next_id += 1
  @next_id - 1
}

fn Nest.names_in_use(self) -> List<Text> {
  waiting = if @clutch is some(clutch) {
    clutch.hatchlings.map(it => it.name)
  } else {
    List<Text>()
  }

  @beetles.map(beetle => beetle.name) + waiting
}
