import ./rules/founders { founders }
import ./drawing/stance { Instant, stance_at }
import ./views/body { Paints }
import ./views/glass { GlassBack }

view Page() {
  <main class="dark founders">
    <Paints/>
    for beetle in founders() {
      now = Instant { tick: 132 }
      <GlassBack
        label="{beetle.name}'s gears"
        design={beetle.design}
        now={now}
        stance={stance_at(beetle.design, beetle.design.rhythm(), now)}
      />
    }
  </main>
}
