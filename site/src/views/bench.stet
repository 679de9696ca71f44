// The bench, where one beetle is studied closely.
import extra/zoomable { Zoomable }
import ../drawing/sheet { Sheet }
import ../rules/beetle { Beetle }
import ../rules/meeting { Rhythm }
import ../rules/motor { full_spring }
import ../rules/spot { Point }
import ../state/clock
import ./glass { GlassBack }
import ./notes { Notes }
import ./paper { Paper, Star, Walker }
import ./score { Score }

pub view Bench(beetle: Beetle) {
  live design = beetle.design
  live since = beetle.rubies_since
  live rhythm = @design.rhythm_after(@since)
  live sheet = Sheet(@design.gait())
  live now = clock.now_for(beetle)
  live stance = clock.stance_of(beetle, @rhythm)
  live last_flourish = if @rhythm is some(known) { known.latest_by(@now.tick) } else { none }

  <div class="bench" class.blurred={clock.is_blurred}>
    <section class="panel under-glass" aria-label="Glass back">
      <GlassBack
        label="{beetle.name}'s gears"
        design={@design}
        now={@now}
        stance={@stance}
        wound={F64(beetle.motor.spring / 100 * 100) / F64(full_spring)}
        can_flourish={true}
      />
      <p class="counter">"Tick " <b>{@now.tick.with_commas()}</b></p>
      // At full speed a flourish is over in a blink, so its line stays up until the next.
      if (clock.is_blurred or @stance.flourish > 0.0) and @last_flourish is some(tick) {
        <p class="fanfare">"Flourish on tick {tick.with_commas()}"</p>
      }
    </section>
    <Tracing beetle={beetle} sheet={@sheet} rhythm={@rhythm}/>
    <Notes beetle={beetle} figure={@sheet.figure} rhythm={@rhythm}/>
    <Score design={@design} since={@since} now={@now}/>
  </div>
}

view Tracing(beetle: Beetle, sheet: Sheet, rhythm: Rhythm?) {
  live tick = beetle.motor.ticks
  live stars = if rhythm is some(known) { sheet.stars_by(known, @tick) } else { List<Point>() }
  live next = beetle.design.next_flourish(@tick)

  <section class="tracing" aria-label="Traced path">
    <Zoomable label="Paper" fills={true}>
      <Paper
        label="{beetle.name}'s path: {sheet.figure.shape.title}"
        sheet={sheet}
        hue={beetle.design.hue}
        inked={sheet.inked_at(clock.now_for(beetle))}
      >
        for at, point in @stars key at { <Star at={point}/> }
        if @next is some(later) and sheet.point_ahead(@tick, later) is some(point) {
          <Star at={point} is_foretold={true}/>
        }
        <Walker beetle={beetle} sheet={sheet} rhythm={rhythm} size={0.115}/>
      </Paper>
    </Zoomable>
  </section>
}
