// The bench, where one beetle is studied closely.
import extra/zoomable { Zoomable }
import ../rules/beetle { Beetle }
import ../rules/motor { full_spring }
import ../rules/spot { Point }
import ../state/clock
import ./glass { GlassBack }
import ./notes { Notes }
import ./paper { Paper, Star, Walker }
import ./score { Score }
import ./study { study }

pub view Bench(beetle: Beetle) {
  live subject = study(beetle)
  live last_flourish = if @subject.rhythm is some(known) {
    known.latest_by(@subject.tick)
  } else {
    none
  }

  <div class="bench" class.blurred={clock.is_blurred}>
    <section class="panel under-glass" aria-label="Glass back">
      <GlassBack
        label="{beetle.name}'s gears"
        design={@subject.design}
        now={@subject.now}
        stance={@subject.stance}
        wound={F64(beetle.motor.spring / 100 * 100) / F64(full_spring)}
        can_flourish={true}
      />
      <p class="counter">"Tick " <b>{@subject.tick.with_commas()}</b></p>
      // At full speed a flourish is over in a blink, so its line stays up until the next.
      if (clock.is_blurred or @subject.stance.flourish > 0.0) and @last_flourish is some(tick) {
        <p class="fanfare">"Flourish on tick {tick.with_commas()}"</p>
      }
    </section>
    <Tracing subject={@subject}/>
    <Notes subject={@subject}/>
    <Score subject={@subject}/>
  </div>
}

view Tracing(subject: study) {
  live stars = if subject.rhythm is some(known) {
    subject.sheet.stars_by(known, subject.tick)
  } else {
    List<Point>()
  }

  <section class="tracing" aria-label="Traced path">
    <Zoomable label="Paper" fills={true}>
      <Paper
        label="{subject.beetle.name}'s path: {subject.sheet.figure.shape.title}"
        sheet={subject.sheet}
        hue={subject.design.hue}
        inked={subject.sheet.inked_at(subject.now)}
      >
        for at, point in @stars key at { <Star at={point}/> }
        if subject.next_flourish is some(later)
            and subject.sheet.point_ahead(subject.tick, later) is some(point) {
          <Star at={point} is_foretold={true}/>
        }
        <Walker subject={subject} size={0.115}/>
      </Paper>
    </Zoomable>
  </section>
}
