// The nest: a tray with a compartment for each beetle.
import icons { Icon }
import ../rules/beetle { Beetle }
import ../rules/nest { compartments }
import ../state/colony
import ../state/pairing
import ../state/rooms
import ../state/tending
import ./paper { Paper, Walker }
import ./study { study }

pub view Tray() {
  <ul class="tray" aria-label="The nest">
    for beetle in colony.nest.beetles { <li><Compartment beetle={beetle}/></li> }
    for at in colony.nest.beetles.size..compartments {
      if at == colony.nest.beetles.size {
        <li class="vacant">
          <button
            class="plain stray"
            disabled={not tending.is_here}
            on.click={if colony.take_in_stray() is some(id) { pick(id) }}
          >
            <Icon name={icons.plus}/>"Take in a stray"
          </button>
        </li>
      } else {
        <li class="vacant" aria-hidden="true"></li>
      }
    }
  </ul>
}

fn pick(id: Int) {
  if rooms.room == :hatchery { pairing.pick_from_tray(id) } else { rooms.put_on_bench(id) }
}

// A beetle's part in the pairing, while the hatchery is open.
fn role_of(id: Int) -> Str? {
  if rooms.room != :hatchery { return none }
  if id == pairing.mother.id { "Mother" } else if id == pairing.father.id { "Father" } else { none }
}

view Compartment(beetle: Beetle) {
  live subject = study(beetle)
  live role = role_of(beetle.id)

  <button
    class="plain compartment"
    aria-label={beetle.name}
    aria-pressed={@role is not none or (rooms.room == :bench and rooms.on_bench.id == beetle.id)}
    on.click={pick(beetle.id)}
  >
    <span class="floor">
      <Paper
        label="{beetle.name}'s path"
        sheet={@subject.sheet}
        hue={@subject.design.hue}
        inked={@subject.sheet.inked_at(@subject.now)}
      >
        <Walker subject={@subject} size={0.33}/>
      </Paper>
    </span>
    <span class="name">{beetle.name}</span>
    if @role is some(role) { <span class="role">{role}</span> }
    if not beetle.motor.is_running() {
      <span class="need">"Run down"</span>
    } else if beetle.motor.oil == 0 {
      <span class="need">"Dry"</span>
    }
  </button>
}
