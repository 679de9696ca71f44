// What the tinkerer is aiming to breed.
import ../rules/aim { Aim }
import ../rules/cabinet { Tempo, all_tempos }
import ../rules/census { Census }
import ../rules/figure { Shape }
import ../state/pairing
import ../state/planning

pub view AimPanel() {
  <section class="panel aim" aria-label="Aim">
    <h2>"Aim"</h2>
    <div class="choices">
      <label>
        "Figure"
        <select
          id="aim-figure"
          value={pairing.aim.shape}
          on.change={pairing.set_aim(Aim { ..pairing.aim, shape: value })}
        >
          <option value="">"Any"</option>
          for shape in Shape.all { <option value={shape.name}>{shape.title}</option> }
        </select>
      </label>
      <label>
        "Flourish"
        <select
          value={pairing.aim.tempo?.name else ""}
          on.change={pairing.set_aim(Aim { ..pairing.aim, tempo: tempo_named(value) })}
        >
          <option value="">"Any"</option>
          for tempo in all_tempos key tempo {
            <option value={tempo.name}>{tempo.title()}</option>
          }
        </select>
      </label>
    </div>
    if pairing.aim == Aim {} {
      <p>
        "Aim for a habit, to see which pairs can breed it and to hatch only young that have it."
      </p>
    } else if planning.census is some(census) {
      <Pairs census={census}/>
    } else {
      <p>"Looking for pairs…"</p>
    }
  </section>
}

// It's none for "Any".
fn tempo_named(name: Str) -> Tempo? { all_tempos.first_where(tempo => tempo.name == name) }

view Pairs(census: Census) {
  live matches = census.matches(pairing.aim)

  <p class="found" class.none={@matches.is_empty()} role="status">
    if @matches.is_empty() {
      <b>"No pair in the nest can breed this"</b>
      " Take in a stray for new wheels, or breed a go-between that has the parts that you need."
    } else {
      "{@matches.size.with_noun("pair", "pairs")} can breed this (open mixtures in brackets):"
    }
  </p>
  if not @matches.is_empty() {
    <ul aria-label="Pairs">
      for found in @matches key found.pair {
        (mother, father) = (census.breeders[found.pair.mother], census.breeders[found.pair.father])
        <li>
          <button
            class="plain"
            aria-current={
              pairing.couple == (mother.id, father.id) or pairing.couple == (father.id, mother.id)
            }
            on.click={pairing.start_afresh(mother.id, father.id)}
          >
            "{mother.name} and {father.name} " <span>"({found.open.with_commas()})"</span>
          </button>
        </li>
      }
    </ul>
  }
}
