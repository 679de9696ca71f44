// A beetle's spring and oil, with the buttons that top them up.
import icons { Icon }
import ../rules/beetle { Beetle }
import ../rules/motor { Motor, full_oil, full_spring }
import ../state/colony
import ../state/tending

pub view Care(beetle: Beetle) {
  live motor = beetle.motor

  <div class="care">
    <span>"Spring"</span>
    <Gauge label="{beetle.name}'s spring" class="spring" level={@motor.spring} full={full_spring}/>
    <button
      class="small"
      aria-label="Wind {beetle.name}"
      disabled={not tending.is_here}
      on.click={colony.wind([beetle.id])}
    >
      <Icon name={icons.key_round}/>"Wind"
    </button>
    <span>"Oil"</span>
    <Gauge label="{beetle.name}'s oil" class="oil" level={@motor.oil} full={full_oil}/>
    <button
      class="small"
      aria-label="Oil {beetle.name}"
      disabled={not tending.is_here}
      on.click={colony.oil([beetle.id])}
    >
      <Icon name={icons.droplet}/>"Oil"
    </button>
  </div>
}

view Gauge(label: Str, level: Int, full: Int, ...div) {
  <div class="gauge" role="meter" aria-label={label} aria-valuemax={full} aria-valuenow={level} ...>
    <div style.width="{(level * 100).ceil_div(full)}%"></div>
  </div>
}

pub fn condition(motor: Motor) -> Text {
  left = motor.range().with_noun("more tick", "more ticks")
  if not motor.is_running() {
    return "Run down. Wind it, and it goes on from this very tick."
  }

  if motor.oil == 0 { return "Dry gears take double the spring. Good for {left}." }
  "Good for {left}."
}
