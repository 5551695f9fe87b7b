// Which of a page's rows can be seen. Lengths are in pixels, and places are from the window's top.
import ./span { Span }

// `top` is where the first row begins, and `floor` is where the window ends or the desk covers it.
pub data Sight { rows: Size, top: F64, row_height: F64, floor: F64 }

fn Sight.top_of(self, row: Int) -> F64 { @top + F64(row) * @row_height }

// How far down a place is, in rows, from the middle of the first to the middle of the last.
pub fn Sight.depth_of(self, y: F64) -> F64 {
  ((y - @top) / @row_height).clamp(0.5, F64(@rows) - 0.5)
}

pub fn Sight.row_nearest(self, y: F64) -> Size { @depth_of(y).floor().to_int_clamped(0, @rows - 1) }

// Whether a row shows whole, or at least half shows and has the pointer on that part.
pub fn Sight.is_in_reach(self, row: Int, pointer: F64) -> Bool {
  (top, bottom) = (max(@top_of(row), 0.0), min(@top_of(row + 1), @floor))
  (0.0 <= @top_of(row) and @top_of(row + 1) <= @floor)
    or (top <= pointer < bottom and bottom - top >= @row_height / 2.0)
}

// The least scroll down, in whole pixels, that shows these rows, or the first of them that fit.
pub fn Sight.scroll_to_show(self, span: Span) -> F64 {
  hidden_below = max(@top_of(span.bottom + 1) - @floor, 0.0)
  min(hidden_below.ceil(), @top_of(span.top).floor())
}
