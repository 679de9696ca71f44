// What the next clutch could be, before it's paid for.
import icons { Icon }
import ../drawing/sheet { Sheet }
import ../rules/aim { Aim, aim_for }
import ../rules/cabinet { Habit, all_habits }
import ../rules/meeting { Rhythm }
import ../rules/route { Gait }
import ../state/colony
import ../state/pairing
import ./paper { InkedPaper }

pub view Forecast() {
  live tally = pairing.chart.tally(pairing.wishes, pairing.aim)
  live open = @tally.count(Aim {})
  live couple = pairing.chart.couple

  <section class="panel forecast" aria-label="Forecast">
    <header>
      <h2>"Forecast"</h2>
      <p class="open" role="status">
        if @open == 0 {
          "No mixture is open"
        } else {
          "{@open.with_noun("mixture is", "mixtures are")} open"
        }
      </p>
    </header>
    if @open > 0 {
      <ul aria-label="Open mixtures with each habit">
        for at, habit in all_habits key at {
          count = @tally.count(aim_for(habit))
          if count > 0 { <Count habit={habit} count={count}/> }
        }
      </ul>
      <p class="legend">
        "These are counts of mixtures, and not odds. " <Icon name={icons.sparkle}/>
        " marks an empty drawer."
      </p>
    }
    <div class="promise">
      if pairing.wishes.wheels is [some(step), some(turn), _, _]
          and pairing.wishes.swivel is some(swivel) {
        <Walk gait={@couple.gait(step, turn, swivel)}/>
      } else {
        <div class="sample blank"></div>
        <p class="walk">"Pick Step, Turn and Swivel to see the path."</p>
      }
      <p class="beat">
        if pairing.wishes.wheels is [some(step), _, _, some(wings)] {
          <b>{beat(@couple.rhythm(step, wings))}</b>
        } else {
          "Pick Step and Wings to see the flourish."
        }
      </p>
    </div>
  </section>
}

view Count(habit: Habit, count: Int) {
  live is_wanted = colony.nest.is_drawer_empty(habit)

  <li>
    "{habit.title()} " <b>{count.with_commas()}</b>
    if @is_wanted {
      <span role="img" aria-label="Empty drawer"><Icon name={icons.sparkle}/></span>
    }
  </li>
}

view Walk(gait: Gait) {
  live sheet = Sheet(gait)
  live title = @sheet.figure.shape.title

  <div class="sample">
    <InkedPaper label="The young's path: {@title}" sheet={@sheet} hue={70}/>
  </div>
  <p class="walk"><b>"These parts walk a {@title}."</b></p>
}

fn beat(rhythm: Rhythm?) -> Text {
  known = rhythm else return "These wheels never make a flourish."
  "The first flourish is on tick {known.first}, and then every {known.period} ticks."
}
