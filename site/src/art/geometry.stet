import math { pi }

pub data Point { x: F64, y: F64 }

pub fn Point.plus(self, other: Point) -> Point { Point { x: @x + other.x, y: @y + other.y } }

pub fn Point.minus(self, other: Point) -> Point { Point { x: @x - other.x, y: @y - other.y } }

pub fn Point.times(self, factor: F64) -> Point { Point { x: @x * factor, y: @y * factor } }

pub fn Point.toward(self, other: Point, part: F64) -> Point { @plus(other.minus(self).times(part)) }

pub fn Point.length(self) -> F64 { (@x * @x + @y * @y).sqrt() }

pub fn Point.unit(self) -> Point { @times(1.0 / @length()) }

// A quarter turn, which is clockwise on the screen.
pub fn Point.turned(self) -> Point { Point { x: -@y, y: @x } }

pub fn Point.degrees(self) -> F64 { @y.atan2(@x) * 180.0 / pi }

pub fn Point.at_angle(radians: F64) -> Point { Point { x: radians.cos(), y: radians.sin() } }

pub data Frame { left: F64, top: F64, width: F64, height: F64 }

pub fn Frame.center(self) -> Point { Point { x: @left + @width / 2.0, y: @top + @height / 2.0 } }

pub fn Frame.inset(self, across: F64, down: F64) -> Frame {
  Frame {
    left: @left + across,
    top: @top + down,
    width: @width - 2.0 * across,
    height: @height - 2.0 * down,
  }
}

// Follows a curve from 0 to 1 in equal steps, including both ends.
pub fn sample(steps: Size, curve: fn(F64) -> Point) -> List<Point> {
  List.filled_by(steps + 1, step => curve(F64(step) / F64(steps)))
}

// An SVG path through these points.
pub fn path_through(points: [Point]) -> Text {
  "M" + points.map(point => "{point.x.to_fixed(1)} {point.y.to_fixed(1)}").join("L")
}

expect path_through(sample(2, part => Point { x: part, y: 3.0 })) == "M0.0 3.0L0.5 3.0L1.0 3.0"
