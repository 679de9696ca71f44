// Reads a saved nest back.
part of nest

// It would take 200,000 years at full speed to count this many ticks.
const highest_saved_count = 1_000_000_000_000_000

// Returns none if the save is damaged, which includes a count that could overflow as it goes on.
pub fn read_saved(text: Str) -> Nest? {
  nest = try json.try_decode<Nest>(text)
  var counts: List<Int> = [nest.next_id]
  if nest.clutch is some(clutch) { counts.push(clutch.generation) }
  for beetle in nest.beetles { counts.extend([beetle.generation, beetle.motor.ticks]) }

  // A move that was still to come would hide the flourishes before it.
  if nest.beetles.any(beetle => beetle.rubies_since > beetle.motor.ticks) { return none }

  if counts.any(count => count > highest_saved_count) { none } else { nest }
}
