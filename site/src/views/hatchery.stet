// The hatchery, where two beetles are paired.
import icons { Icon }
import ../drawing/sheet { Sheet }
import ../rules/mixture { Parent }
import ../rules/nest { Refusal, pairing_oil, pairing_spring }
import ../state/colony
import ../state/pairing
import ../state/tending
import ./aim { AimPanel }
import ./clutch { ClutchShelf }
import ./forecast { Forecast }
import ./glass { GlassBack }
import ./paper { InkedPaper }
import ./parts { PartsPicker }

pub view Hatchery() {
  live couple = [pairing.mother.id, pairing.father.id]

  fn hatch() {
    if not pairing.hatch() { return }

    // The shelf grows to hold its first clutch.
    await next_draw()
    Window.scroll_into_view("clutch")
  }

  <div class="hatchery">
    <section class="panel pairing" aria-label="Pairing">
      <div class="couple">
        for parent in Parent.all { <ParentCard parent={parent}/> }
      </div>
      <PartsPicker/>
      <footer>
        <button
          class="primary"
          disabled={pairing.refusal is not none or not tending.is_here}
          on.click={await hatch()}
        >
          <Icon name={icons.egg}/>"Hatch a clutch"
        </button>
        <p class="verdict" class.refused={pairing.refusal is not none} role="status">
          {verdict(pairing.refusal)}
        </p>
        if pairing.refusal is some(:unwound | :dry) {
          <button
            disabled={not tending.is_here}
            on.click={
              colony.wind(@couple)
              colony.oil(@couple)
            }
          >
            "Wind and oil both"
          </button>
        }
      </footer>
    </section>
    <AimPanel/>
    <Forecast/>
    <ClutchShelf/>
  </div>
}

fn verdict(refusal: Refusal?) -> Text {
  (spring, oil) = (pairing_spring.with_commas(), pairing_oil.with_commas())
  match refusal {
    none => "It takes {spring} ticks of spring and {oil} of oil from each parent."
    some(:no_couple) => "It takes two beetles."
    some(:unwound) => "Each parent needs {spring} ticks of spring."
    some(:dry) => "Each parent needs {oil} ticks of oil."
    some(:nothing_open(:unfair)) => "The young need at least one wheel from each parent."
    some(:nothing_open(:no_room)) =>
      "Nothing fits. The hatchery couldn't find a way to mesh those wheels, so try a smaller one."
    some(:nothing_open(:off_aim)) =>
      "Nothing that fits has your aim. Try other picks or another pair."
  }
}

view ParentCard(parent: Parent) {
  live beetle = pairing.beetle_as(parent)

  // The beetle changes on every tick and its design doesn't, so the sheet isn't laid out afresh.
  live design = @beetle.design
  live sheet = Sheet(@design.gait())
  live title = if parent == :mother { "Mother" } else { "Father" }

  <div class="parent {parent.name}">
    <label>
      {@title}
      <select value={@beetle.id} on.change={pairing.pick_parent(parent, value)}>
        for other in colony.nest.beetles { <option value={other.id}>{other.name}</option> }
      </select>
    </label>
    <div class="portrait"><GlassBack label="{@beetle.name}'s gears" design={@design}/></div>
    <div class="sample">
      <InkedPaper
        label="{@beetle.name}'s path: {@sheet.figure.shape.title}"
        sheet={@sheet}
        hue={@design.hue}
      />
    </div>
  </div>
}
