// Turns pen strokes into outlines. A stroke is a skeleton in a square of 100 by 100. Only the
// skeleton is stretched to fit an initial, so a tall letter keeps the same weight as a short one.
import math { pi, tau }
import ./geometry { Frame, Point, path_through, sample }

// How a stroke's width changes along it. A hair is even, a bow swells in the middle, a stem flares
// at both ends, a taper begins as a stem and ends as a hair, a spur is a small wedge, and a ball is
// a dot.
pub type Nib = hair | bow | stem | taper | spur | ball

// The skeleton is a cubic Bézier curve.
pub data Stroke { nib: Nib, points: List<Point> }

const hair_width = 3.6
const steps = 22

pub fn curve(nib: Nib, numbers: [F64]) -> Stroke {
  Stroke {
    nib,
    points: List.filled_by(4, at => Point { x: numbers[2 * at], y: numbers[2 * at + 1] }),
  }
}

pub fn line(nib: Nib, x1: F64, y1: F64, x2: F64, y2: F64) -> Stroke {
  (from, to) = (Point { x: x1, y: y1 }, Point { x: x2, y: y2 })
  Stroke { nib, points: sample(3, part => from.toward(to, part)) }
}

pub fn ball(x: F64, y: F64) -> Stroke { line(:ball, x, y, x, y) }

fn Nib.width(self, part: F64) -> F64 {
  match self {
    :hair => hair_width
    :bow => hair_width + 17.0 * (pi * part).sin().abs().pow(2.2)
    :stem => 15.0 + 15.0 * (2.0 * part - 1.0).abs().pow(7.0)
    :taper => 16.0 + 12.0 * (1.0 - part).pow(14.0) - (16.0 - hair_width) * part.pow(5.0)
    :spur => 2.0 + 10.0 * (1.0 - part).pow(1.6)
    :ball => 11.0
  }
}

// Every outline runs the same way round, so strokes that overlap fill as one shape.
pub fn outlines(strokes: [Stroke], frame: Frame) -> List<List<Point>> {
  strokes.map(stroke => {
    points = stroke.points.map(point => Point {
      x: frame.left + point.x * frame.width / 100.0,
      y: frame.top + point.y * frame.height / 100.0,
    })

    outline(stroke.nib, points, frame.width / 100.0)
  })
}

pub fn path(strokes: [Stroke], frame: Frame) -> Text {
  outlines(strokes, frame).map(points => path_through(points) + "Z").join("")
}

fn outline(nib: Nib, points: [Point], scale: F64) -> List<Point> {
  if nib == :ball {
    radius = nib.width(0.0) * scale / 2.0
    return sample(14, part => points[0].plus(Point.at_angle(-tau * part).times(radius)))
  }

  sample(steps, part => edge(nib, points, part, scale))
    + sample(steps, part => edge(nib, points, 1.0 - part, -scale))
}

// A stem's ends and a taper's start are cut level, even if the stroke leans.
fn edge(nib: Nib, points: [Point], part: F64, scale: F64) -> Point {
  middle = points[1].toward(points[2], part)
  behind = points[0].toward(points[1], part).toward(middle, part)
  ahead = middle.toward(points[2].toward(points[3], part), part)
  across = if nib == :stem or (nib == :taper and part == 0.0) {
    Point { x: -1.0, y: 0.0 }
  } else {
    ahead.minus(behind).unit().turned()
  }

  behind.toward(ahead, part).plus(across.times(nib.width(part) * scale / 2.0))
}
