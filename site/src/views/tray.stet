// The nest: a tray with a compartment for each beetle.
import ../drawing/sheet { Sheet }
import ../rules/beetle { Beetle }
import ../rules/nest { compartments }
import ../state/clock
import ../state/colony
import ./paper { Paper, Walker }

pub view Tray(on.pick: Int) {
  <ul class="tray" aria-label="The nest">
    for beetle in colony.nest.beetles {
      <li><Compartment beetle={beetle} on.pick={on.pick(beetle.id)}/></li>
    }
    for _ in colony.nest.beetles.size..compartments {
      <li class="vacant" aria-hidden="true"></li>
    }
  </ul>
}

view Compartment(beetle: Beetle, on.pick) {
  live design = beetle.design
  live sheet = Sheet(@design.gait())
  live rhythm = @design.rhythm()

  <button
    class="plain compartment"
    aria-label={beetle.name}
    aria-pressed={colony.chosen.id == beetle.id}
    on.click={on.pick()}
  >
    <span class="floor">
      <Paper
        label="{beetle.name}'s path"
        sheet={@sheet}
        hue={@design.hue}
        inked={@sheet.inked_at(clock.now_for(beetle))}
      >
        <Walker beetle={beetle} sheet={@sheet} rhythm={@rhythm} size={0.33}/>
      </Paper>
    </span>
    <span class="name">{beetle.name}</span>
    if not beetle.motor.is_running() {
      <span class="need">"Run down"</span>
    } else if beetle.motor.oil == 0 {
      <span class="need">"Dry"</span>
    }
  </button>
}
