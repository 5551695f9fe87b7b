// A drag that's under way. It changes nothing on the sheet, so there's nothing to undo if it's
// called off.
import ./sight { Sight }

// What was pressed, and in which row.
pub type Handle = line(Size) | margin(Size)

// `position` is how far down the pointer is, in rows, and `row` is the nearest row that shows, if
// any.
pub data Drag { handle: Handle, position: F64, row: Size?, has_left_row: Bool = false }

pub fn Drag.new(handle: Handle) -> Drag {
  row = match handle {
    :line(start) | :margin(start) => start
  }

  Drag { handle, position: F64(row) + 0.5, row }
}

pub fn Drag.move_to(edit self, pointer: F64, sight: Sight) {
  // A press that hasn't left its row is only a tap. Any other ends on a row that shows.
  claim if @has_left_row {
    if @row is some(row) { row < sight.rows and sight.is_in_reach(row, pointer) }
  } else {
    @row == old @row
  }

  nearest = sight.row_nearest(pointer)
  @position = sight.depth_of(pointer)
  if nearest != @row { @has_left_row = true }
  if not @has_left_row { return }

  @row = List
    .filled_by(sight.rows, row => row)
    .filter(row => sight.is_in_reach(row, pointer))
    .min_by(row => (row - nearest).abs())
  if @row is some(row) and row != nearest { @position = F64(row) + 0.5 }
}

// How many rows down a line is drawn. The held line follows the pointer, and the line under it goes
// to fill its place.
pub fn Drag.shift(self, row: Size, is_inked: Bool) -> F64 {
  :line(from) = @handle else return 0.0
  if row == from { return @position - 0.5 - F64(row) }
  if row == @row and not is_inked { F64(from - row) } else { 0.0 }
}

test "the line under a held one makes way, unless it's inked, and a drag stops at the last row" {
  var drag = Drag(:line(1))
  drag.move_to(700.0, Sight { rows: 4, top: 0.0, row_height: 25.0, floor: 800.0 })
  expect drag.row == 3 and drag.shift(1, false) == 2.0 and drag.shift(2, false) == 0.0
  expect drag.shift(3, false) == -2.0 and drag.shift(3, true) == 0.0
}

test "a press on a sliver of a row is still a tap, and a drag has no end if no row shows" {
  sight = Sight { rows: 4, top: 95.0, row_height: 25.0, floor: 100.0 }
  var drag = Drag(:line(0))
  drag.move_to(97.0, sight)
  expect not drag.has_left_row
  drag.move_to(150.0, sight)
  expect drag.has_left_row and drag.row is none
}
