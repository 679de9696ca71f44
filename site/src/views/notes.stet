// The tinkerer's notes on a beetle: where it came from, and what it's going to do.
import icons { Icon }
import ../rules/beetle { Beetle, Design }
import ../rules/figure { Figure }
import ../rules/train { Job }
import ../state/clock
import ../state/colony
import ../state/pairing
import ../state/rooms
import ../state/tending
import ./care { Care, condition }
import ./retiring { RetireButton }
import ./study { study }

pub view Notes(subject: study) {
  live beetle = subject.beetle

  <section class="panel notes" aria-label="Notes">
    <header>
      <h2>{@beetle.name}</h2>
      <button
        class="primary small"
        aria-label="Breed from {@beetle.name}"
        on.click={breed_from(@beetle.id)}
      >
        <Icon name={icons.egg}/>"Breed"
      </button>
      <RetireButton beetle={@beetle}/>
      <p class="pedigree">{pedigree(@beetle)}</p>
    </header>
    <PathNote beetle={@beetle} figure={subject.sheet.figure}/>
    <FlourishNote subject={subject}/>
    <div class="note">
      <Care beetle={@beetle}/>
      <p class="condition">{condition(@beetle.motor)}</p>
    </div>
  </section>
}

fn pedigree(beetle: Beetle) -> Text {
  shell = beetle.design.train.shell.title
  match beetle.origin {
    :founder => "{shell}, one of the founders"
    :stray => "{shell}, taken in as a stray"
    :bred(mother, father) => "{shell}, generation {beetle.generation}, from {mother} and {father}"
  }
}

fn breed_from(id: Int) {
  pairing.start_with(id)
  rooms.enter(:hatchery)
}

view PathNote(beetle: Beetle, figure: Figure) {
  live to_go = figure.ticks - beetle.motor.ticks
  live range = beetle.motor.range()
  live length = figure.paces.with_noun("pace", "paces")

  <div class="note path">
    <h3><small>"Path "</small>{figure.shape.title}</h3>
    <p>
      "{figure.shape.summary} "
      if figure.shape == :ribbon {
        "Each repeat is {@length}."
      } else {
        "It's home after {@length}, on tick {figure.ticks.with_commas()}."
      }
    </p>
    if figure.shape != :ribbon {
      <button
        class="small"
        disabled={@to_go <= 0 or @range == 0 or not tending.is_here}
        on.click={clock.skip_to(beetle.id, min(figure.ticks, beetle.motor.ticks + @range))}
      >
        if @to_go <= 0 {
          <Icon name={icons.check}/>"Finished"
        } else if 0 < @range < @to_go {
          <Icon name={icons.fast_forward}/>"Run until the spring gives out"
        } else {
          <Icon name={icons.fast_forward}/>"Finish the figure"
        }
      </button>
    }
  </div>
}

view FlourishNote(subject: study) {
  (beetle, tick) = (subject.beetle, subject.tick)

  <div class="note flourish">
    <div class="outlook">
      if subject.rhythm is some(known) and subject.next_flourish is some(next) {
        <h3><small>"Next flourish "</small>"Tick {next.with_commas()}"</h3>
        <p>
          "The rubies line up every {known.period} ticks. {meetings_so_far(known.count_by(tick), beetle)}"
        </p>
        <div class="row">
          <button
            class="small"
            disabled={next - tick > beetle.motor.range() or not tending.is_here}
            on.click={pause_on(beetle.id, next)}
          >
            <Icon name={icons.sparkles}/>"Skip to it"
          </button>
          <span class="countdown">
            if next - tick > beetle.motor.range() {
              "Needs winding first"
            } else {
              "{(next - tick).with_noun("tick", "ticks")} to go"
            }
          </span>
        </div>
      } else {
        <h3><small>"Next flourish "</small>"Never"</h3>
        <p>{why_never(beetle.design)}</p>
      }
    </div>
    <div class="rubies">
      for job in [Job.step, Job.wings] {
        <button
          class="small"
          disabled={not beetle.design.train.wheel(job).can_move_ruby() or not tending.is_here}
          on.click={colony.move_ruby(beetle.id, job)}
        >
          "Move {job.name} ruby"
        </button>
      }
    </div>
  </div>
}

// The clock stops, so that there's time to see the rubies at their levers.
fn pause_on(id: Int, tick: Int) {
  clock.pause()
  clock.skip_to(id, tick)
}

fn meetings_so_far(count: Int, beetle: Beetle) -> Text {
  is_moved = beetle.rubies_since > 0
  span = if is_moved { "since one was moved" } else { "so far" }
  match count {
    0 if is_moved => "They haven't {span}."
    0 => "They haven't yet."
    1 => "They've met once {span}."
    else => "They've met {count.with_commas()} times {span}."
  }
}

fn why_never(design: Design) -> Text {
  (step, wings) = (design.train.wheel(:step), design.train.wheel(:wings))
  shared = step.teeth.gcd(wings.teeth)
  "Wheels of {step.teeth} and {wings.teeth} teeth both divide by {shared}. "
    + "The rubies are on teeth {step.ruby()} and {wings.ruby()}, which leave different "
    + "remainders, so they always miss each other."
}
