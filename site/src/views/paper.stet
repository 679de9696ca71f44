// A sheet of paper, on which a beetle's path is traced.
import ../drawing/sheet { Sheet, sheet_size }
import ../rules/beetle { Hue }
import ../rules/spot { Point }
import ./body { Body }
import ./study { study }

// The path that's still to come is in pencil, and what has been walked is in ink.
pub view Paper(label: Str, sheet: Sheet, hue: Hue, inked: F64, children: view()) {
  <svg
    class="paper"
    viewBox="0 0 {sheet_size} {sheet_size}"
    style.--hue={hue}
    role="img"
    aria-label={label}
  >
    <path class="pencil" d={sheet.line}/>
    <path
      class="ink"
      d={sheet.line}
      pathLength={sheet.paces}
      stroke-dasharray="{inked.to_fixed(2)} {sheet.paces + 1}"
    />
    children()
  </svg>
}

// The whole path in ink, with no beetle on it.
pub view InkedPaper(label: Str, sheet: Sheet, hue: Hue) {
  <Paper label={label} sheet={sheet} hue={hue} inked={F64(sheet.paces)}/>
}

// The beetle itself, at its place on the sheet.
pub view Walker(subject: study, size: F64) {
  live place = subject.sheet.place_at(subject.now)

  <g
    class="walker"
    transform="translate({@place.x.to_fixed(1)} {@place.y.to_fixed(1)}) rotate({@place.angle.to_fixed(0)}) scale({size})"
  >
    <Body shell={subject.design.train.shell} hue={subject.design.hue} stance={subject.stance}/>
  </g>
}

pub view Star(at: Point, is_foretold: Bool = false) {
  <path
    class="star"
    class.foretold={is_foretold}
    transform="translate({at.x.to_fixed(1)} {at.y.to_fixed(1)})"
    d="M0-26Q4-4 26 0Q4 4 0 26Q-4 4-26 0Q-4-4 0-26Z"
  />
}
