// Strays bring new wheels into a nest, since breeding only ever shares out the old ones.
import random { Rng }
import ./beetle { Design }
import ./shell { Shell }
import ./train
import ./wheel { Wheel, fewest_teeth, most_teeth }

pub fn stray_design(seed: Int) -> Design {
  var rng = random.new(seed)
  loop {
    // A small wheel with several pegs on the legs makes for a lively walk.
    wheels = [
      any_wheel(edit rng, most: 14, pegs: (2, 4)),
      any_wheel(edit rng, most: 24, pegs: (1, 4)),
      any_wheel(edit rng, most: most_teeth, pegs: (1, 2)),
      any_wheel(edit rng, most: most_teeth, pegs: (1, 2)),
    ]

    fitted = train.fit(Shell.all[rng.below(Shell.all.size)], wheels) else continue
    return Design { train: fitted, swivel: 1 + rng.below(5), hue: rng.below(360) }
  }
}

// `most` limits the teeth, and `pegs` gives the fewest and the most pegs.
fn any_wheel(edit rng: Rng, most: Int, pegs: (Int, Int)) -> Wheel {
  teeth = fewest_teeth + rng.below(most - fewest_teeth + 1)
  count = pegs.0 + rng.below(pegs.1 - pegs.0 + 1)
  var pegged = rng.sample(List.filled_by(teeth, at => at + 1), count)
  for edit tooth in pegged {
    if rng.chance(0.25) { tooth = -tooth }
  }

  wheel.cut(teeth, pegged) else panic("the pegs are on different teeth of the wheel")
}
