// Lets the tinkerer pick the young's parts by hand, or leave any of them to chance.
import icons { Icon }
import ../drawing/gears { Gear }
import ../rules/aim { Aim }
import ../rules/beetle { Design }
import ../rules/mixture { Parent, Part, Source, Wishes }
import ../rules/shell { Seat }
import ../rules/train { Job }
import ../rules/wheel { Wheel }
import ../state/pairing

pub view PartsPicker() {
  <div class="parts">
    <header>
      <p>
        "Leave each part to chance, or pick it. Any wheel can take any job. "
        "A cross marks a dead end."
      </p>
      <button
        class="link small"
        disabled={pairing.wishes == Wishes {} and pairing.aim == Aim {}}
        on.click={pairing.reset()}
      >
        "Reset"
      </button>
    </header>
    for job in Job.all { <WheelRow job={job}/> }
    <ParentRow
      title="Swivel"
      parts={[:swivel(:mother), :swivel(:father)]}
      hers={swivel_of(pairing.mother.design)}
      his={swivel_of(pairing.father.design)}
      on.chance={pairing.set_wishes(Wishes { ..pairing.wishes, swivel: none })}
    />
    <ParentRow
      title="Shell"
      parts={[:shell(:mother), :shell(:father)]}
      hers={pairing.mother.design.train.shell.title}
      his={pairing.father.design.train.shell.title}
      on.chance={pairing.set_wishes(Wishes { ..pairing.wishes, shell: none })}
    />
  </div>
}

fn swivel_of(design: Design) -> Text { "{design.swivel_degrees()}° turns" }

view WheelRow(job: Job) {
  live wished = pairing.wishes.wheels[Int(job)]

  <div class="part job-{job.name}" role="group" aria-label="{job.title} wheel">
    <Chance title={job.title} is_chosen={@wished is none} on.choose={pairing.leave_to_chance(job)}/>
    for parent in Parent.all {
      beetle = pairing.beetle_as(parent)
      <div class="offer" style.--hue={beetle.design.hue}>
        for old_job in Job.all {
          source = Source { parent, job: old_job }
          wheel = beetle.design.train.wheel(old_job)
          <Chip
            part={:wheel(job, source)}
            aria-label="{job.title}: {beetle.name}'s {old_job.name} wheel"
            data-tip="{beetle.name}'s {old_job.name} wheel: {wheel.teeth} teeth, {pegs_of(wheel, job)}"
          >
            <LooseWheel wheel={wheel} job={job}/>
          </Chip>
        }
      </div>
    }
  </div>
}

fn pegs_of(wheel: Wheel, job: Job) -> Text {
  pegs = wheel.pegs.map(peg => {
    note = if job.shows_ruby(wheel, peg) {
      " (ruby)"
    } else if peg.side == :left {
      " (left)"
    } else {
      ""
    }

    "{peg.tooth}{note}"
  })

  "pegged at {pegs.join(", ")}"
}

view ParentRow(title: Str, parts: [Part; 2], hers: Str, his: Str, on.chance) {
  <div class="part" role="group" aria-label={title}>
    <Chance
      title={title}
      is_chosen={not parts.any(part => pairing.wishes.has(part))}
      on.choose={on.chance()}
    />
    for parent in Parent.all {
      beetle = pairing.beetle_as(parent)
      name = if parent == :mother { hers } else { his }
      <div class="offer" style.--hue={beetle.design.hue}>
        <Chip part={parts[Int(parent)]} aria-label="{title}: {beetle.name}'s {name}">{name}</Chip>
      </div>
    }
  </div>
}

view Chip(part: Part, children: view(), ...button) {
  live is_dead_end = pairing.dead_ends.has(part)

  <button
    class="plain chip"
    aria-pressed={pairing.wishes.has(part)}
    aria-description={if @is_dead_end { "Dead end" } else { none }}
    on.click={pairing.press(part)}
    ...
  >
    children()
    if @is_dead_end {
      <span class="cross" aria-hidden="true"><Icon name={icons.x}/></span>
    }
  </button>
}

view Chance(title: Str, is_chosen: Bool, on.choose) {
  <span class="title">{title}</span>
  <button
    class="plain chip chance"
    aria-label="{title}: by chance"
    aria-pressed={is_chosen}
    data-tip="By chance"
    on.click={on.choose()}
  >
    <Icon name={icons.dices}/>
  </button>
}

view LooseWheel(wheel: Wheel, job: Job) {
  live gear = Gear { seat: Seat { x: 0, y: 0, teeth: wheel.teeth }, lever: 0.0, spin: 1.0 }
  live tip = @gear.seat.tip_radius()

  <svg viewBox="-50 -50 100 100" aria-hidden="true">
    <path transform="scale({50.0 / F64(@tip)})" d={@gear.rim()}/>
    for peg in wheel.pegs key peg.tooth {
      <circle
        class.left={peg.side == :left}
        class.ruby={job.shows_ruby(wheel, peg)}
        transform="rotate({-360 * peg.tooth / wheel.teeth})"
        cy="-36"
        r={if job.shows_ruby(wheel, peg) { 10 } else { 6 }}
      />
    }
    <text>"{wheel.teeth}"</text>
  </svg>
}
