import ../helpers { filigree, hatchlings_of, tock }

test "a nest reads back as it was saved" { expect read_saved(json.encode(Nest())) == Nest() }

// This was saved before rubies could be moved. It has a clutch and a specimen too.
const old_save: Str = embed "nest_with_fixed_rubies.json"

test "an older save opens with each ruby on its wheel's first peg, from tick 0" {
  nest = read_saved(old_save) else panic("it opens")
  rubies = nest.beetles.map(beetle => beetle.design.train.wheels.map(wheel => wheel.ruby()))
  expect rubies == [[2, 3, 9, 5], [1, 18, 6, 2]]
  expect nest.beetles.all(beetle => beetle.rubies_since == 0)
  expect nest.specimens.size == 1 and hatchlings_of(nest).size == 1
}

test "a save is refused for a ruby that's on no peg" {
  save = json.encode(Nest()).replace(`"ruby_at":0`, `"ruby_at":` + each("-1", "1"))
  expect read_saved(save) is none
}

test "a save is refused for a move on a tick that its beetle hasn't reached" {
  // Tock is the youngest, on tick 30.
  is_read = ["30", "31"].map(tick => {
    read_saved(json.encode(Nest()).replace(`"rubies_since":0`, `"rubies_since":` + tick))
      is not none
  })

  expect is_read == [true, false]
}

test "a save is refused for a count that no tinkerer could reach, and not for one less" {
  var nest = Nest()
  _ = nest.pair(filigree.id, tock.id, Wishes {}, Aim {}, 7)
  (field, count) = each(("ticks", 300), ("next_id", 6), ("generation", 1), ("generation", 2))
  is_read = ["1000000000000000", "1000000000000001"].map(high => {
    named = `"` + field + `":`
    read_saved(json.encode(nest).replace("{named}{count}", "{named}{high}")) is not none
  })

  expect is_read == [true, false]
}
