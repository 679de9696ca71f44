// Retires a beetle, once the tinkerer has been told what that would cost and has agreed.
import icons { Icon }
import widgets/dialog
import ../rules/beetle { Beetle }
import ../rules/cabinet { Habit }
import ../state/colony
import ../state/planning
import ../state/tending

pub view RetireButton(beetle: Beetle) {
  live can_retire = tending.is_here and colony.nest.can_retire()

  // It isn't `disabled`, or the keyboard couldn't reach the tooltip that says why.
  <button
    class="ghost icon small"
    aria-label="Retire {beetle.name}"
    data-tip={if colony.nest.can_retire() { "Retire" } else { "The last pair has to stay" }}
    aria-disabled={not @can_retire}
    on.click={if @can_retire { await retire(beetle.id, beetle.name) }}
  >
    <Icon name={icons.door_open}/>
  </button>
}

fn retire(id: Int, take name: Text) {
  // The question goes away if another window takes over.
  await race(
    () => if await dialog.confirm(
      "Retire {name}?",
      detail: farewell(await planning.drawers_needing(id)),
      accept: "Retire",
      is_destructive: true,
    ) {
      colony.retire(id)
    },
    () => await until not tending.is_here,
  )
}

fn farewell(needed_for: [Habit]) -> Text {
  leaving = "It leaves the nest for good, and takes its gears with it."
  if needed_for.is_empty() { return leaving }
  drawers = if needed_for.size == 1 { "this empty drawer" } else { "these empty drawers" }
  titles = needed_for.map(habit => habit.title()).join(", ")
  "{leaving} Without it, no pair could breed for {drawers}: {titles}."
}
