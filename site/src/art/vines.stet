// Grows the ivy round the page. Each row has a scroll on either side, and these join up into one
// border as the groups are finished.
import math { pi, tau }
import ../span { Span }
import ./geometry { Point, path_through, sample }
import ./layout { Layout, head_height, initials_right, page_width, text_right }

// A bezant is a dot of gold, and a boss is the large flower in a corner.
pub type Shape = ivy | rose | bezant | boss

// `delay` is the number of seconds before a part begins to grow.
pub data Stem { path: Text, delay: F64 }
pub data Ornament { shape: Shape, at: Point, degrees: F64, size: F64, pigment: Int, delay: F64 }
pub data Vine { stems: List<Stem> = [], ornaments: List<Ornament> = [] }

const left_side = 46.0
const right_side = page_width - 42.0
const head_y = head_height - 64.0
const sway = 20.0

// The vine round one group: down both sides, and across above and below it.
pub fn around(page: Layout, span: Span) -> Vine {
  var vine = Vine {}
  vine.add_sides(page, span)
  vine.add_runner(page.row_top(span.top), 1.0, 0.3)
  vine.add_runner(page.row_top(span.bottom + 1), -1.0, 0.7)
  vine
}

// The vine along the head and foot of a finished page.
pub fn border(page: Layout) -> Vine {
  var vine = Vine {}
  vine.add_arch(head_height, head_y, 1)
  vine.add_arch(page.row_top(page.rows), foot_y(page), 0)
  vine
}

// The corners come already painted.
pub fn bosses(page: Layout) -> Vine {
  var vine = Vine {}
  for y in [head_y, foot_y(page)] {
    for x in [left_side, right_side] {
      vine.add(:boss, Point { x, y }, Point { x: 1.0, y: 0.0 }, 1.0, 1, 0.0)
    }
  }

  vine
}

fn foot_y(page: Layout) -> F64 { page.row_top(page.rows) + 48.0 }

// All but the runners, which depend on where the groups end.
pub fn whole_frame(page: Layout) -> Vine {
  var vine = border(page)
  vine.add_sides(page, Span.between(0, page.rows - 1))
  vine
}

fn Vine.add_sides(edit self, page: Layout, span: Span) {
  for row in span.top..=span.bottom {
    (top, bottom) = (page.row_top(row), page.row_top(row + 1))
    delay = 0.5 + 0.22 * F64(row - span.top)
    @add_scroll(Point { x: left_side, y: top }, Point { x: left_side, y: bottom }, row, delay)
    @add_scroll(
      Point { x: right_side, y: top },
      Point { x: right_side, y: bottom },
      row + 1,
      delay + 0.4,
    )
  }
}

// Scrolls that cross the page at the height `y`, between two corners that join the sides at
// `side_y`.
fn Vine.add_arch(edit self, side_y: F64, y: F64, first_turn: Int) {
  scrolls = 7
  (left, right) = (Point { x: left_side + 20.0, y }, Point { x: right_side - 20.0, y })
  for index in 0..scrolls {
    from = left.toward(right, F64(index) / F64(scrolls))
    to = left.toward(right, F64(index + 1) / F64(scrolls))
    @add_scroll(from, to, index + first_turn, 1.0 + 0.14 * F64(index))
  }

  @add_corner(Point { x: left_side, y: side_y }, Point { x: left_side, y })
  @add_corner(Point { x: right_side, y: side_y }, Point { x: right_side, y })
}

fn Vine.add_corner(edit self, from: Point, corner: Point) {
  ahead = corner.minus(from).unit()
  fork = corner.minus(ahead.times(38.0))
  @stems.push(Stem { path: path_through([from, corner]), delay: 0.7 })
  @add_sprig(fork, ahead.times(0.3).plus(ahead.turned()), 1, 0.9)
  @add_sprig(fork, ahead.times(0.3).minus(ahead.turned()), 1, 0.9)
}

// The stem bows to one side, and a tendril curls from its crest round a rose. Scrolls with odd and
// even turns bow to opposite sides.
fn Vine.add_scroll(edit self, from: Point, to: Point, turn: Int, delay: F64) {
  ahead = to.minus(from).unit()
  out = ahead.turned().times(if turn % 2 == 0 { 1.0 } else { -1.0 })
  stem = sample(14, part => from.toward(to, part).plus(out.times(sway * (pi * part).sin())))
  heart = from.toward(to, 0.5).minus(out.times(1.0))
  tendril = sample(36, part => {
    direction = Point.at_angle(1.3 * tau * part)
    radius = 5.0 + (sway - 4.0) * (1.0 - part).pow(1.5)
    heart.plus(out.times(direction.x * radius)).plus(ahead.times(direction.y * radius * 0.9))
  })

  @stems.push(Stem { path: path_through(stem), delay })
  @stems.push(Stem { path: path_through(tendril), delay: delay + 0.25 })
  @add(:rose, heart, ahead, 1.0, turn + 1, delay + 0.75)
  @add_sprig(stem[11], out.plus(ahead.times(0.75)), turn, delay + 0.3)
  @add_sprig(tendril[11], ahead.times(0.55).minus(out), turn + 2, delay + 0.5)
  @add(:bezant, from.toward(to, 0.3).minus(out.times(sway + 2.0)), ahead, 1.0, 0, delay + 0.9)
}

// A short stalk that ends in an ivy leaf.
fn Vine.add_sprig(edit self, from: Point, direction: Point, pigment: Int, delay: F64) {
  tip = from.plus(direction.unit().times(6.0))
  @stems.push(Stem { path: path_through([from, tip]), delay })
  @add(:ivy, tip, direction, 1.0, pigment, delay + 0.2)
}

// A thin stem that crosses the page between two rows. Where two groups meet, theirs have opposite
// phases, and so twine together.
fn Vine.add_runner(edit self, y: F64, phase: F64, delay: F64) {
  waves = 7
  steps_per_wave = 12
  (from, to) = (Point { x: left_side, y }, Point { x: right_side, y })
  stem = sample(waves * steps_per_wave, part => {
    from.toward(to, part).plus(Point { x: 0.0, y: 3.0 * phase * (tau * F64(waves) * part).sin() })
  })

  @stems.push(Stem { path: path_through(stem), delay })
  for wave in 0..waves {
    crest = stem[wave * steps_per_wave + if phase > 0.0 { 3 } else { 9 }]
    if initials_right < crest.x < text_right {
      @add(:ivy, crest, Point { x: 1.0, y: 0.1 }, 0.62, wave, delay + 0.15 * F64(wave))
    }
  }
}

fn Vine.add(
  edit self,
  shape: Shape,
  at: Point,
  direction: Point,
  size: F64,
  pigment: Int,
  delay: F64,
) {
  @ornaments.push(Ornament {
    shape,
    at,
    degrees: direction.degrees(),
    size,
    pigment: pigment % 4,
    delay,
  })
}
