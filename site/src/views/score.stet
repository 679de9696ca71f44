// The score: a roll like a music box's, with a row for each wheel and a mark for each action.
import ../rules/beetle { Design }
import ../rules/meeting { Rhythm }
import ../rules/train { Job }
import ../rules/wheel { Side, Tick }
import ./study { study }

const tick_width = 17
const row_height = 27
const ruler_height = 18
const ticks_behind = 5
const ticks_ahead = 76

pub view Score(subject: study) {
  live tick = subject.tick
  live first = max(@tick - ticks_behind - 1, 1)
  live ticks = List.filled_by(@tick + ticks_ahead - @first, at => Tick(@first + at))
  live slide = (F64(ticks_behind) + 1.0 - subject.now.progress) * F64(tick_width)

  <section class="panel score" aria-label="Score">
    <ul>
      for job in Job.all {
        <Legend job={job} design={subject.design} tick={@tick}/>
      }
    </ul>
    <svg height={ruler_height + 4 * row_height} role="img" aria-label="The actions that are coming">
      <rect class="playhead" x={ticks_behind * tick_width - 10} width="20" height="100%" rx="5"/>
      for job in Job.all {
        <line x2="100%" y1={row_middle(job)} y2={row_middle(job)}/>
      }
      <g transform="translate({@slide.to_fixed(1)} 0)">
        for each_tick in @ticks {
          <g
            class="beat"
            data-tick={each_tick}
            transform="translate({(each_tick - @tick) * tick_width} 0)"
          >
            <Beat design={subject.design} rhythm={subject.rhythm} tick={each_tick}/>
          </g>
        }
      </g>
    </svg>
  </section>
}

fn row_middle(job: Job) -> Int { ruler_height + Int(job) * row_height + row_height / 2 }

view Legend(job: Job, design: Design, tick: Tick) {
  live wheel = design.train.wheel(job)

  <li class="job-{job.name}">
    <b>"{@wheel.teeth}"</b>
    <span class="job">{job.title}</span>
    <span class="rate">
      "{@wheel.pegs.size} in every {@wheel.teeth} ticks"
      if job == :turn { ", by {design.swivel_degrees()}°" }
    </span>
    <span class="total">"×{@wheel.trips_by(tick).with_commas()}"</span>
  </li>
}

// Everything that happens on one tick.
view Beat(design: Design, rhythm: Rhythm?, tick: Tick) {
  if rhythm is some(known) and known.ticks_since(tick) == 0 {
    <path class="flourish" d="M0 {row_middle(:step)}V{row_middle(:wings)}"/>
    <text class="flourish-tick" y="12">{tick.with_commas()}</text>
  } else if tick % 10 == 0 and not is_near_flourish(rhythm, tick) {
    <text y="12">{tick.with_commas()}</text>
  }
  for job in Job.all {
    wheel = design.train.wheel(job)
    peg = wheel.peg_at(tick) else continue
    <path
      class="mark job-{job.name}"
      class.ruby={job.shows_ruby(wheel, peg)}
      class.left={job == :turn and peg.side == :left}
      transform="translate(0 {row_middle(job)})"
      d={mark(job, peg.side)}
    />
  }
}

// The ruler leaves out a number that would run into a flourish's.
fn is_near_flourish(rhythm: Rhythm?, tick: Tick) -> Bool {
  rhythm is some(known) and known.after(max(tick - 3, 0)).first < tick + 3
}

table mark(job: Job, side: Side) -> Str {
  :turn | :left  => "M5-7V7L-7 0Z"
  :turn | :right => "M-5-7V7L7 0Z"
  _     | _      => "M-6 0a6 6 0 1 0 12 0a6 6 0 1 0-12 0"
}
