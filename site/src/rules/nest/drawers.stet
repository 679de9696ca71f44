// How the cabinet's drawers are filled.
part of nest

// Whether each bred beetle has all of its own feats and no others, and the rest have none.
spec fn have_true_feats(beetles: [Beetle]) -> Bool {
  every beetle in beetles {
    every feat: Feat {
      beetle.feats.has(feat)
        == (beetle.origin is :bred(_, _) and is_true_feat(beetle.design, beetle.rubies_since, feat))
    }
  }
}

// Whether each new specimen is of a beetle that was bred here, has that habit, and has shown it.
spec fn fills_drawers_fairly(before: Nest, after: Nest) -> Bool {
  every specimen in after.specimens {
    before.specimens.has(specimen) or any beetle in after.beetles {
      beetle.origin is :bred(_, _)
        and (specimen.name, specimen.design) == (beetle.name, beetle.design)
        and any feat in beetle.feats {
          feat.habit == specimen.habit
            and is_true_feat(beetle.design, beetle.rubies_since, feat)
            and feat.tick <= beetle.motor.ticks
        }
    }
  }
}

pub fn Nest.specimen_of(self, habit: Habit) -> Specimen? {
  claim if result is some(found) { found.habit == habit and @specimens.has(found) }
  claim (result is none) == every specimen in @specimens { specimen.habit != habit }

  @specimens.first_where(specimen => specimen.habit == habit)
}

pub fn Nest.is_drawer_empty(self, habit: Habit) -> Bool { @specimen_of(habit) is none }

spec fn has_earned(beetle: Beetle, specimen: Specimen) -> Bool {
  specimen.name == beetle.name and specimen.design == beetle.design and any feat in beetle.feats {
    feat.habit == specimen.habit and feat.tick <= beetle.motor.ticks
  }
}

// Puts each habit that has been shown for the first time in the cabinet, and returns what's new.
pub fn Nest.collect_specimens(edit self) -> List<Specimen> {
  claim @beetles == old @beetles and @clutch == old @clutch
  claim @specimens == old @specimens + result

  // A drawer is filled once, by a beetle whose feat has fallen due, and no such feat is missed.
  claim every at in old @specimens.size..@specimens.size {
    every earlier in 0..at { @specimens[earlier].habit != @specimens[at].habit }
  }

  claim every specimen in result {
    any beetle in @beetles { has_earned(beetle, specimen) }
  }

  claim every beetle in @beetles {
    every feat in beetle.feats {
      if feat.tick <= beetle.motor.ticks { @specimens.any(it => it.habit == feat.habit) }
    }
  }

  before = @specimens.size
  for beetle in @beetles {
    for feat in beetle.feats {
      if feat.tick > beetle.motor.ticks or @specimens.any(it => it.habit == feat.habit) { continue }
      @specimens.push(Specimen { habit: feat.habit, name: beetle.name, design: beetle.design })
    }
  }

  @specimens[before..]
}
