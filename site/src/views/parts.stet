// Lets the tinkerer pick the young's parts by hand, or leave any of them to chance.
import icons { Icon }
import ../drawing/gears { Gear }
import ../rules/aim { Aim }
import ../rules/beetle { Design }
import ../rules/mixture { Parent, Source, Wishes }
import ../rules/shell { Seat }
import ../rules/train { Job }
import ../rules/wheel { Wheel }
import ../state/pairing

pub view PartsPicker() {
  <div class="parts">
    <header>
      <p>"Leave each part to chance, or pick it. Any wheel can take any job."</p>
      <button
        class="link small"
        disabled={pairing.wishes == Wishes {} and pairing.aim == Aim {}}
        on.click={pairing.reset()}
      >
        "Reset"
      </button>
    </header>
    for job in Job.all { <WheelRow job={job}/> }
    <ParentRow
      title="Swivel"
      wished={pairing.wishes.swivel}
      hers={swivel_of(pairing.mother.design)}
      his={swivel_of(pairing.father.design)}
      on.wish={pairing.set_wishes(Wishes { ..pairing.wishes, swivel: value })}
    />
    <ParentRow
      title="Shell"
      wished={pairing.wishes.shell}
      hers={pairing.mother.design.train.shell.title}
      his={pairing.father.design.train.shell.title}
      on.wish={pairing.set_wishes(Wishes { ..pairing.wishes, shell: value })}
    />
  </div>
}

fn swivel_of(design: Design) -> Text { "{30 * design.swivel}° turns" }

view WheelRow(job: Job) {
  live wished = pairing.wishes.wheels[Int(job)]

  <div class="part job-{job.name}" role="group" aria-label="{job.title} wheel">
    <Chance
      title={job.title}
      is_chosen={@wished is none}
      on.choose={pairing.wish_wheel(job, none)}
    />
    for parent in Parent.all {
      beetle = pairing.beetle_as(parent)
      <div class="offer" style.--hue={beetle.design.hue}>
        for old_job in Job.all {
          source = Source { parent, job: old_job }
          wheel = beetle.design.train.wheel(old_job)
          <button
            class="plain chip"
            aria-label="{job.title}: {beetle.name}'s {old_job.name} wheel"
            aria-pressed={@wished == source}
            data-tip="{beetle.name}'s {old_job.name} wheel: {wheel.teeth} teeth, {pegs_of(wheel)}"
            on.click={pairing.wish_wheel(job, if @wished == source { none } else { source })}
          >
            <LooseWheel wheel={wheel}/>
          </button>
        }
      </div>
    }
  </div>
}

fn pegs_of(wheel: Wheel) -> Text {
  pegs = wheel.pegs.map(peg => if peg.side == :left { "{peg.tooth} (left)" } else { "{peg.tooth}" })
  "pegged at {pegs.join(", ")}"
}

view ParentRow(title: Str, wished: Parent?, hers: Str, his: Str, on.wish: Parent?) {
  <div class="part" role="group" aria-label={title}>
    <Chance title={title} is_chosen={wished is none} on.choose={on.wish(none)}/>
    for parent in Parent.all {
      beetle = pairing.beetle_as(parent)
      part = if parent == :mother { hers } else { his }
      <div class="offer" style.--hue={beetle.design.hue}>
        <button
          class="plain chip"
          aria-label="{title}: {beetle.name}'s {part}"
          aria-pressed={wished == parent}
          on.click={on.wish(if wished == parent { none } else { parent })}
        >
          {part}
        </button>
      </div>
    }
  </div>
}

view Chance(title: Str, is_chosen: Bool, on.choose) {
  <span class="title">{title}</span>
  <button
    class="plain chip chance"
    aria-label="{title}: by chance"
    aria-pressed={is_chosen}
    data-tip="By chance"
    on.click={on.choose()}
  >
    <Icon name={icons.dices}/>
  </button>
}

view LooseWheel(wheel: Wheel) {
  live gear = Gear { seat: Seat { x: 0, y: 0, teeth: wheel.teeth }, lever: 0.0, spin: 1.0 }
  live tip = @gear.seat.tip_radius()

  <svg viewBox="-50 -50 100 100" aria-hidden="true">
    <path transform="scale({50.0 / F64(@tip)})" d={@gear.rim()}/>
    for peg in wheel.pegs key peg.tooth {
      <circle
        class.left={peg.side == :left}
        transform="rotate({-360 * peg.tooth / wheel.teeth})"
        cy="-36"
        r="6"
      />
    }
    <text>"{wheel.teeth}"</text>
  </svg>
}
