// The young of one pairing, with their names, as they wait to be kept.
import random
import ./aim { Aim }
import ./breeding { Young, has_no_twins, is_fit_to_hatch }
import ./mixture { Couple, Wishes }
import ./names { unused_name }

// `kept_as` is the id that it was given, once it has been moved into the nest.
pub data Hatchling { name: Text, young: Young, kept_as: Int? = none }

pub data Clutch {
  mother: Text,
  father: Text,
  generation: Int,
  hatchlings: List<Hatchling>,
  misfits: Int,
}

// Whether there are some young, all of them as the tinkerer asked, and no twins.
pub spec fn is_sound(clutch: Clutch, couple: Couple, wishes: Wishes, aim: Aim) -> Bool {
  clutch.hatchlings.size > 0
    and has_no_twins(clutch.hatchlings.map(it => it.young), wishes)
    and every hatchling in clutch.hatchlings {
      is_fit_to_hatch(hatchling.young, couple, wishes, aim)
    }
}

// Gives each of the young a name of its own, which isn't among those that are `taken`.
pub fn named(all_young: [Young], take taken: List<Text>, seed: Int) -> List<Hatchling> {
  claim result.size == all_young.size
  claim every at, hatchling in result { hatchling.young == all_young[at] }

  var rng = random.new(seed), hatchlings = List<Hatchling>()
  for young in all_young {
    name = unused_name(rng.below(1000), taken)
    taken.push(name)
    hatchlings.push(Hatchling { name, young })
  }

  hatchlings
}
