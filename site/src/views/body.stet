// A beetle seen from above, with its head up the page. Its colors are in body.css.
import ../drawing/gears { polar }
import ../drawing/stance { Stance }
import ../rules/beetle { Hue }
import ../rules/shell { Shell }

// The gradients that every beetle shares. The page draws this once.
pub view Paints() {
  <svg class="paints" aria-hidden="true">
    <defs>
      <radialGradient id="brass" cx="0.5" cy="0.5" r="0.55">
        <stop offset="0" stop-color="#f7e2a0"/>
        <stop offset="0.65" stop-color="#d6ac55"/>
        <stop offset="1" stop-color="#9c742c"/>
      </radialGradient>
      <radialGradient id="copper" cx="0.5" cy="0.5" r="0.55">
        <stop offset="0" stop-color="#f5c79c"/>
        <stop offset="0.65" stop-color="#cd8b56"/>
        <stop offset="1" stop-color="#8f5429"/>
      </radialGradient>
      <radialGradient id="gloss" cx="0.35" cy="0.22" r="0.9">
        <stop offset="0" stop-color="#fff" stop-opacity="0.5"/>
        <stop offset="0.4" stop-color="#fff" stop-opacity="0.04"/>
        <stop offset="1" stop-color="#000" stop-opacity="0.45"/>
      </radialGradient>
      <linearGradient id="gauze" x1="0" y1="0" x2="0" y2="1">
        <stop offset="0" stop-color="#ffe9a8" stop-opacity="0.75"/>
        <stop offset="0.5" stop-color="#8fe3e0" stop-opacity="0.45"/>
        <stop offset="1" stop-color="#e3a2f5" stop-opacity="0.6"/>
      </linearGradient>
      <radialGradient id="glow">
        <stop offset="0.3" stop-color="#ffd56b" stop-opacity="0.7"/>
        <stop offset="1" stop-color="#ffd56b" stop-opacity="0"/>
      </radialGradient>
    </defs>
  </svg>
}

// How far from its middle a beetle's wings reach in a flourish.
const wing_reach = 610

// The part of the drawing that a beetle takes up, as a viewBox.
pub fn frame_of(shell: Shell, can_flourish: Bool) -> Text {
  across = if can_flourish { wing_reach } else { shell.radius + 160 }
  along = shell.radius + shell.half_spine
  "{-across} {-along - 290} {2 * across} {2 * along + 370}"
}

// With `is_glass`, the wing cases are clear, and show the children that are drawn under them.
pub view Body(shell: Shell, hue: Hue, stance: Stance, is_glass: Bool = false, children: view()) {
  live neck = -shell.radius - shell.half_spine

  <g class="beetle" class.glass={is_glass} style.--hue={hue}>
    if stance.flourish > 0.0 { <Halo strength={stance.flourish}/> }
    for side in [1, -1] {
      <g transform="scale({side} 1)">
        <Legs shell={shell} stride={stance.stride * F64(side)}/>
        if stance.wings > 0.0 { <Wing neck={@neck} spread={stance.wings}/> }
      </g>
    }
    <g transform="translate(0 {@neck})"><Head shell={shell} stance={stance}/></g>
    <rect
      class="plate"
      x={-shell.radius - 6}
      y={@neck - 6}
      width={2 * shell.radius + 12}
      height={12 - 2 * @neck}
      rx={shell.radius + 6}
    />
    children()
    for side in [1, -1] {
      <g class="wing-case" transform="scale({side} 1) rotate({-38.0 * stance.wings} 0 {@neck})">
        <WingCase shell={shell}/>
      </g>
    }
    <circle class="rivet" cy={@neck - 8} r="14"/>
  </g>
}

view Halo(strength: F64) {
  <g class="halo" opacity={strength}>
    <circle r="620" fill="url(#glow)"/>
    for spark in 0..12 {
      at = polar(620.0 - 190.0 * strength, F64(spark) * 30.0 + 15.0)
      <path
        class="spark"
        transform="translate({at.x} {at.y - 60.0}) scale({if spark % 2 == 0 { 1.0 } else { 0.6 }})"
        d="M0-44Q5-5 44 0Q5 5 0 44Q-5 5-44 0Q-5-5 0-44Z"
      />
    }
  </g>
}

// The middle leg swings against the other two, as a real beetle's does.
view Legs(shell: Shell, stride: F64) {
  live hip = shell.radius - 45

  <Leg
    x={@hip - 45}
    y={-shell.half_spine - shell.radius * 3 / 5}
    angle={-38.0 + 11.0 * stride}
    bend={-1}
  />
  <Leg x={@hip} y={-20} angle={-4.0 - 11.0 * stride} bend={1}/>
  <Leg x={@hip - 30} y={shell.half_spine + shell.radius / 3} angle={26.0 + 11.0 * stride} bend={1}/>
}

view Leg(x: Int, y: Int, angle: F64, bend: Int) {
  <g class="leg" transform="translate({x} {y}) rotate({angle}) scale(1 {bend})">
    <path class="shin" d="M118 0L160 78L186 104M160 78l-20 8M145 50l22-4"/>
    <path class="thigh" d="M0-13Q70-26 118-9V9Q70 26 0 13Z"/>
    <circle class="rivet" cx="118" r="14"/>
  </g>
}

view Wing(neck: Int, spread: F64) {
  <g
    class="wing"
    transform="translate(40 {neck + 110}) rotate({-15.0 - 62.0 * spread}) scale({0.6 + 0.4 * spread})"
    opacity={min(3.0 * spread, 1.0)}
  >
    <path fill="url(#gauze)" d="M0 0C70 90 120 380 30 560C-110 520-170 220 0 0Z"/>
    <path
      fill="none"
      d="M0 0Q50 280 30 560M0 0Q-10 300-30 525M0 0Q-70 250-85 440M30 250L-14 330L-72 310"
    />
  </g>
}

view WingCase(shell: Shell) {
  live outline = case_outline(shell, inset: -8)

  <path class="case" d="{@outline}Z"/>
  <path class="sheen" d="{@outline}Z"/>
  <path class="rim" d={@outline}/>
  <path class="inlay" d={case_outline(shell, inset: shell.radius * 2 / 5)}/>
}

fn case_outline(shell: Shell, inset: Int) -> Text {
  (radius, spine) = (shell.radius - inset, shell.half_spine)
  corner = "A{radius} {radius} 0 0 1"
  "M0 {-spine - radius}{corner} {radius} {-spine}V{spine}{corner} 0 {spine + radius}"
}

table antenna(shell: Shell) -> Str {
  :ladybird => "M34-178Q60-232 112-236a13 13 0 1 0 0-1"
  :scarab   => "M30-180Q50-236 108-232m0 0l40-30m-40 30l48-4m-48 4l40 22"
  :longhorn => "M28-182C70-300 250-290 300-110"
}

// This is drawn from the neck, where the shell begins.
view Head(shell: Shell, stance: Stance) {
  live half = shell.radius * 2 / 3
  live thorax = "M{-@half} 80C{-@half - 10}-40 {-@half + 30}-100 0-100S{@half + 10}-40 {@half} 80Z"

  for side in [1, -1] {
    <path class="antenna" transform="scale({side} 1)" d={antenna(shell)}/>
  }
  <ellipse class="skull" cy="-122" rx="82" ry="66"/>
  for side in [1, -1] {
    <g transform="translate({side * 54} -146)">
      <circle class="socket" r="28"/>
      <g class="eye" transform="scale(1 {(1.0 - 0.9 * stance.blink).to_fixed(2)})">
        <circle class="iris" r="22"/>
        <circle class="pupil" cy="-3" r="10"/>
      </g>
    </g>
  }
  <path class="enamel" d={@thorax}/>
  <path class="sheen" d={@thorax}/>
  <g class="key" transform="translate(0 -56) rotate({stance.key})">
    <path d="M0-7H14A24 24 0 1 1 14 7H-14A24 24 0 1 1-14-7ZM26 0a11 11 0 1 1 0 .1ZM-48 0a11 11 0 1 1 0 .1Z"/>
    <circle class="rivet" r="11"/>
  </g>
}
