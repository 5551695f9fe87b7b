// A drag that's under way. It changes nothing on the sheet, so there's nothing to undo if it's
// called off.

// What was pressed, and in which row.
pub type Handle = line(Size) | margin(Size)

// `position` is how far down the pointer is, in rows, and `row` is the row that it's nearest to.
pub data Drag { handle: Handle, position: F64, row: Size, has_left_row: Bool = false }

pub fn Drag.new(handle: Handle) -> Drag {
  row = match handle {
    :line(start) | :margin(start) => start
  }

  Drag { handle, position: F64(row) + 0.5, row }
}

// `depth` is 0 at the top of the first row, and 1 at the bottom of the last.
pub fn Drag.move_to(edit self, depth: F64, rows: Size) {
  @position = (depth * F64(rows)).clamp(0.5, F64(rows) - 0.5)
  row = @position.floor().to_int_clamped(0, rows - 1)
  if row != @row { @has_left_row = true }
  @row = row
}

// How many rows down a line is drawn. The held line follows the pointer, and the line under it goes
// to fill its place.
pub fn Drag.shift(self, row: Size, is_inked: Bool) -> F64 {
  :line(from) = @handle else return 0.0
  if row == from { return @position - 0.5 - F64(row) }
  if row == @row and not is_inked { F64(from - row) } else { 0.0 }
}

test "the line under a held one makes way, unless it's inked, and a drag stops at the last row" {
  var drag = Drag(:line(1))
  drag.move_to(7.0, 4)
  expect drag.row == 3 and drag.shift(1, false) == 2.0 and drag.shift(2, false) == 0.0
  expect drag.shift(3, false) == -2.0 and drag.shift(3, true) == 0.0
}
