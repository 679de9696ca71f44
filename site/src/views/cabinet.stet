// The cabinet, which shows the habits that have been bred so far, and hints at the rest.
import icons { Icon }
import ../drawing/samples { sample_gait }
import ../drawing/sheet { Sheet }
import ../rules/cabinet { Habit, Specimen, all_habits, comet_period, show_off_period }
import ../rules/figure { Shape }
import ../rules/train { Job }
import ../state/colony
import ../state/planning
import ../state/rooms
import ./paper { InkedPaper, Paper }

pub view Cabinet() {
  live found = colony.nest.specimens.size

  <section class="cabinet" aria-label="Cabinet">
    <header>
      <h2>"{@found} of {all_habits.size} habits bred"</h2>
      <p>
        if @found == all_habits.size {
          "Every drawer is full. You're a master tinkerer."
        } else {
          "A drawer is filled when a beetle that you've hatched and kept shows the habit."
        }
      </p>
    </header>
    <ul>
      for at, habit in all_habits key at {
        <Drawer habit={habit} specimen={colony.nest.specimen_of(habit)}/>
      }
    </ul>
  </section>
}

view Drawer(habit: Habit, specimen: Specimen?) {
  <li class="panel" class.filled={specimen is not none}>
    if specimen is some(found) {
      <Filled specimen={found}/>
    } else {
      <Unfilled habit={habit}/>
    }
    <button
      class="small"
      aria-label="Breed for this: {habit.title()}"
      on.click={await breed_for(habit)}
    >
      <Icon name={icons.egg}/>"Breed for this"
    </button>
  </li>
}

fn breed_for(habit: Habit) {
  await planning.plan_for(habit)
  rooms.enter(:hatchery)
  Window.focus("aim-figure")
}

view Filled(specimen: Specimen) {
  live design = specimen.design
  live sheet = Sheet(@design.gait())
  live rhythm = @design.rhythm()
  live teeth = Job.all.map(job => "{@design.train.wheel(job).teeth}").join(" · ")

  <div class="mount">
    <InkedPaper label="{specimen.name}'s path" sheet={@sheet} hue={@design.hue}/>
  </div>
  <div>
    <h3>{specimen.habit.title()}</h3>
    <p>"{specimen.name}: {@teeth}"</p>
    if specimen.habit is :show_off | :comet and @rhythm is some(rhythm) {
      <p>"Flourishes every {rhythm.period} ticks"</p>
    }
  </div>
}

view Unfilled(habit: Habit) {
  <div class="mount">
    match habit {
      :walks(shape) => <Sketch shape={shape}/>
      :show_off => <Icon name={icons.sparkles}/>
      :comet => <Icon name={icons.telescope}/>
      :wallflower => <Icon name={icons.flower}/>
    }
  </div>
  <div>
    <h3>{habit.title()}</h3>
    <p>{hint(habit)}</p>
  </div>
}

view Sketch(shape: Shape) {
  live sheet = Sheet(sample_gait(shape))

  <Paper label="A sketch" sheet={@sheet} hue={0} inked={0.0}/>
}

fn hint(habit: Habit) -> Text {
  match habit {
    :walks(shape) => shape.summary
    :show_off => "A flourish every {show_off_period} ticks, or sooner."
    :comet => "{comet_period} ticks or more between flourishes."
    :wallflower => "Rubies that never line up."
  }
}
