// The bench, where one beetle is studied closely.
import ../rules/beetle { Beetle }
import ../rules/motor { full_spring }
import ../state/clock
import ./care { Care, condition }
import ./glass { GlassBack }

pub view Bench(beetle: Beetle) {
  live design = beetle.design
  live rhythm = @design.rhythm()
  live now = clock.now_for(beetle)
  live stance = clock.stance_of(beetle, @rhythm)

  <div class="bench" class.blurred={clock.is_blurred}>
    <section class="panel under-glass" aria-label="Glass back">
      <GlassBack
        label="{beetle.name}'s gears"
        design={@design}
        now={@now}
        stance={@stance}
        wound={F64(beetle.motor.spring / 100 * 100) / F64(full_spring)}
      />
      <p class="counter">"Tick " <b>{@now.tick.with_commas()}</b></p>
    </section>
    <section class="panel notes" aria-label="Notes">
      <h2>{beetle.name}</h2>
      <Care beetle={beetle}/>
      <p class="condition">{condition(beetle.motor)}</p>
    </section>
  </div>
}
