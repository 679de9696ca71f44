// The glass-backed view, in which a beetle's gears can be seen at work.
import ../drawing/gears { Gear, coil, gears_of }
import ../drawing/stance { Instant, Stance }
import ../rules/beetle { Design }
import ../rules/train { Job }
import ../rules/wheel { Wheel }
import ./body { Body, frame_of }

// `wound` is the share of its spring that the beetle has left. One that `can_flourish` is given
// room to spread its wings.
pub view GlassBack(
  label: Str,
  design: Design,
  now: Instant = Instant { tick: 0 },
  stance: Stance = Stance {},
  wound: F64 = 1.0,
  can_flourish: Bool = false,
) {
  live train = design.train
  live gears = gears_of(@train)

  <svg
    class="glass-back"
    viewBox={frame_of(@train.shell, can_flourish)}
    role="img"
    aria-label={label}
  >
    <Body shell={@train.shell} hue={design.hue} stance={stance} is_glass={true}>
      <Barrel gear={@gears[0]} now={now} wound={wound}/>
      for job in Job.all {
        <Pegwheel job={job} wheel={@train.wheel(job)} gear={@gears[Int(job) + 1]} now={now}/>
      }
      <Thread from={@gears[1]} to={@gears[4]} strength={stance.flourish}/>
    </Body>
  </svg>
}

view Barrel(gear: Gear, now: Instant, wound: F64) {
  live outline = gear.outline()
  live spring = coil(wound)

  <g transform="translate({gear.seat.x} {gear.seat.y}) rotate({gear.angle_at(now)})">
    <path class="barrel" d={@outline}/>
    <circle class="drum" r="36"/>
    <path class="coil" d={@spring}/>
  </g>
}

view Pegwheel(job: Job, wheel: Wheel, gear: Gear, now: Instant) {
  live outline = gear.outline()
  live lever = gear.lever_point()

  <g class="wheel job-{job.name}" transform="translate({gear.seat.x} {gear.seat.y})">
    <g class="turning" transform="rotate({gear.angle_at(now)})">
      <path class="teeth" d={@outline}/>
      for peg in wheel.pegs key peg.tooth {
        point = gear.peg_point(peg.tooth)
        <circle
          class="peg"
          class.ruby={job.shows_ruby(wheel, peg)}
          class.left={job == :turn and peg.side == :left}
          cx={point.x}
          cy={point.y}
          r="9"
        />
      }
    </g>
    <g class="lever" class.tripped={wheel.trips_at(now.tick)}>
      <path class="arm" d="M0 0L{@lever.x * 0.8} {@lever.y + 14.0}"/>
      <circle class="catch" cx={@lever.x} cy={@lever.y} r="14"/>
      <circle class="cap" r={gear.cap_radius()}/>
      <text font-size={gear.cap_radius() + 5}>"{wheel.teeth}"</text>
    </g>
  </g>
}

// A gold thread joins the two levers at which the rubies meet, and lights up when they do.
view Thread(from: Gear, to: Gear, strength: F64) {
  live line = "M{lever_place(from)}L{lever_place(to)}"

  <path class="thread" d={@line}/>
  if strength > 0.0 { <path class="beam" d={@line} opacity={strength}/> }
}

fn lever_place(gear: Gear) -> Text {
  lever = gear.lever_point()
  "{F64(gear.seat.x) + lever.x} {F64(gear.seat.y) + lever.y}"
}
