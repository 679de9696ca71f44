// Reads shapes back from the page's SVG. This uses none of the code that drew them.
import math { pi }
import test_tabs { BrowserTab, css }

pub data Dot { x: F64, y: F64 }

pub fn Dot.distance_to(self, other: Dot) -> F64 { (@x - other.x).hypot(@y - other.y) }

// The page rounds what it draws to a tenth or a hundredth.
pub fn Dot.is_at(self, other: Dot) -> Bool { @distance_to(other) < 0.1 }

pub fn attribute_of(tab: BrowserTab, selector: Str, name: Str) -> Text {
  tab.attribute(css(selector), name) else panic("{selector} has no {name}")
}

pub fn number_of(tab: BrowserTab, selector: Str, name: Str) -> F64 {
  numbers_in(attribute_of(tab, selector, name))[0]
}

pub fn numbers_in(text: Str) -> List<F64> {
  text.words().list().map(word => word.to_float() else panic("{word} isn't a number"))
}

// The corners of a path of straight lines, as far as its first Z.
pub fn corners_in(path: Str) -> List<Dot> {
  lines = path.cut('Z').0.strip_prefix("M") else panic("a path begins with M")
  lines.split('L').list().map(pair => {
    [x, y] = numbers_in(pair) else panic("{pair} isn't a point")
    Dot { x, y }
  })
}

// Where a dot lands under a `transform` attribute, whose last step is taken first.
pub fn Dot.under(self, transform: Str) -> Dot {
  var dot = self
  for step in reverse transform.split(')').list().filter(step => not step.is_blank()) {
    (name, some(numbers)) = step.trim().cut('(') else panic("{step} isn't a transform")
    dot = match (name, numbers_in(numbers)) {
      ("translate", [x, y]) => Dot { x: dot.x + x, y: dot.y + y }
      ("scale", [times]) => Dot { x: dot.x * times, y: dot.y * times }
      ("rotate", [degrees]) => {
        (sine, cosine) = ((degrees * pi / 180.0).sin(), (degrees * pi / 180.0).cos())
        Dot { x: dot.x * cosine - dot.y * sine, y: dot.x * sine + dot.y * cosine }
      }
      else => panic("these tests can't follow {step})")
    }
  }

  dot
}

// Whether a dot is inside an outline, by how often a ray from it crosses an edge.
pub fn Dot.is_inside(self, outline: [Dot]) -> Bool {
  var is_in = false
  for at, from in outline {
    to = outline[(at + 1) % outline.size]
    if (from.y > @y) == (to.y > @y) { continue }
    if @x < from.x + (to.x - from.x) * (@y - from.y) / (to.y - from.y) { is_in = not is_in }
  }

  is_in
}
