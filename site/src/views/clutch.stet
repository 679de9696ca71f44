// The latest clutch, from which the tinkerer keeps whichever young they like.
import icons { Icon }
import ../drawing/sheet { Sheet }
import ../rules/cabinet { feats_of }
import ../rules/clutch { Clutch, Hatchling }
import ../rules/mixture { Parent }
import ../rules/train { Job }
import ../state/colony
import ../state/rooms
import ../state/tending
import ./glass { GlassBack }
import ./paper { InkedPaper }

pub view ClutchShelf() {
  live clutch = colony.nest.clutch

  <section id="clutch" class="clutch" aria-label="Clutch">
    if @clutch is some(clutch) {
      <ul>
        for at, hatchling in clutch.hatchlings key hatchling.name {
          <li class="panel" style.--delay="{at * 250}ms">
            <Card hatchling={hatchling} clutch={clutch}/>
          </li>
        }
      </ul>
      <p class="report" role="status">{report(clutch, colony.nest.is_full())}</p>
    } else {
      <div class="panel waiting">
        <div class="eggs">
          for _ in 0..3 { <span class="egg"></span> }
        </div>
        <h2>"No eggs have hatched yet"</h2>
        <p>
          "Pick two parents and hatch a clutch. Each of the young gets four of their eight wheels, "
          "and only wheels that mesh inside its shell."
        </p>
      </div>
    }
  </section>
}

fn report(clutch: Clutch, is_nest_full: Bool) -> Text {
  var said = "The young of {clutch.mother} and {clutch.father}."
  if clutch.misfits > 0 {
    said.add(
      " The hatchery couldn't fit {clutch.misfits.with_noun("other mixture", "other mixtures")}."
    )
  }

  if is_nest_full {
    said.add(" The nest is full, so retire a beetle at the bench to make room.")
  }

  "{said} Any that you don't keep make way for the next clutch."
}

view Card(hatchling: Hatchling, clutch: Clutch) {
  live design = hatchling.young.design
  live sheet = Sheet(@design.gait())
  live feats = feats_of(@design)
  live news = @feats.filter(feat => colony.nest.is_drawer_empty(feat.habit))

  <h2>{hatchling.name}</h2>
  <div class="cradle">
    <div class="newborn"><GlassBack label="{hatchling.name}'s gears" design={@design}/></div>
    <span class="egg top"></span>
    <span class="egg bottom"></span>
  </div>
  <div class="sample" style.--paces={@sheet.paces}>
    <InkedPaper
      label="{hatchling.name}'s path: {@sheet.figure.shape.title}"
      sheet={@sheet}
      hue={@design.hue}
    />
    if not @news.is_empty() {
      <span class="news">"New: {@news.map(feat => feat.habit.title()).join(", ")}"</span>
    }
  </div>
  <p class="habits">
    <b>{@sheet.figure.shape.title}</b>
    if @design.rhythm() is some(rhythm) {
      " Flourishes every {rhythm.period} ticks"
    } else {
      " Never flourishes"
    }
  </p>
  <Heirlooms hatchling={hatchling} clutch={clutch}/>
  <KeepButton hatchling={hatchling}/>
}

// Says who gave each part.
view Heirlooms(hatchling: Hatchling, clutch: Clutch) {
  live young = hatchling.young

  <dl>
    for job in Job.all {
      source = @young.mixture.wheels[Int(job)]
      <dt class="job-{job.name}">"{job.title} {@young.design.train.wheel(job).teeth}"</dt>
      <dd>"{name_of(source.parent, clutch)}'s {source.job.name} wheel"</dd>
    }
    <dt>"Swivel {@young.design.swivel_degrees()}°"</dt>
    <dd>"{name_of(@young.mixture.swivel, clutch)}'s"</dd>
  </dl>
}

fn name_of(parent: Parent, clutch: Clutch) -> Text {
  if parent == :mother { clutch.mother } else { clutch.father }
}

// This stays one button as its job changes, so that it keeps the focus.
view KeepButton(hatchling: Hatchling) {
  live is_kept = hatchling.kept_as is not none
  live is_retired = hatchling.kept_as is some(id) and colony.nest.find(id) is none
  live can_keep = tending.is_here and not colony.nest.is_full()

  fn press() {
    if hatchling.kept_as is some(id) {
      rooms.put_on_bench(id)
    } else {
      _ = colony.keep(hatchling.name)
    }
  }

  <button disabled={@is_retired or not (@is_kept or @can_keep)} on.click={press()}>
    if @is_retired {
      "Retired"
    } else if @is_kept {
      <Icon name={icons.eye}/>"Watch {hatchling.name}"
    } else {
      <Icon name={icons.heart}/>"Keep {hatchling.name}"
    }
  </button>
}
