import ../helpers { filigree, found_in, from_father, hatchlings_of, tock }

// Beetle 6 is bred with Tock's step and wings wheels.
fn nest_with_show_off() -> Nest {
  var nest = Nest()
  wheels = [from_father(:step), none, none, from_father(:wings)]
  _ = nest.pair(filigree.id, tock.id, Wishes { wheels }, Aim {}, 7)
  expect nest.keep(hatchlings_of(nest)[0].name) == 6
  nest
}

// Runs on to this tick, and returns each drawer for rhythm that fills, with the tick that it does.
fn tempos_earned(edit nest: Nest, until: Int) -> List<(Habit, Int)> {
  var earned = List<(Habit, Int)>()
  for tick in nest.beetles[5].motor.ticks..=until {
    nest.run_to(6, tick)
    for specimen in nest.collect_specimens() {
      if specimen.habit is not :walks(_) { earned.push((specimen.habit, tick)) }
    }
  }

  earned
}

test "a Wallflower whose ruby is moved has to flourish after that to be a Show-off" {
  // With its step ruby on tooth 4 of 6 it's a Wallflower on tick 144. With it on tooth 1 it
  // flourishes on 13 and every 24 ticks after that, as it would have on the tick of the move.
  var nest = nest_with_show_off()
  nest.move_ruby(6, :step)
  expect tempos_earned(edit nest, 133) == []
  nest.move_ruby(6, :step)
  expect tempos_earned(edit nest, 400) == [(:show_off, 157)]
}

test "a Show-off whose ruby is moved has its whole wait as a Wallflower still to come" {
  var nest = nest_with_show_off()
  moved_on = each(12, 200)
  expect tempos_earned(edit nest, moved_on).size == if moved_on < 13 { 0 } else { 1 }
  specimens = copy nest.specimens
  nest.move_ruby(6, :step)
  expect tempos_earned(edit nest, 400) == [(:wallflower, moved_on + 6 * 24)]
  expect nest.specimens[..specimens.size] == specimens
}

test "a moved ruby doesn't put off a figure's drawer, or let a founder fill one" {
  var nest = nest_with_show_off()
  figure = copy nest.beetles[5].feats[0]
  nest.run(20)
  for id in [tock.id, 6] { nest.move_ruby(id, :step) }
  expect figure.habit is :walks(_) and nest.beetles[5].feats.has(figure)
  expect found_in(nest, tock).feats == []
}
