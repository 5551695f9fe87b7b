// Row 1 is half above the window, and the desk covers three quarters of row 5.
const sight = Sight { rows: 8, top: -30.0, row_height: 20.0, floor: 75.0 }

fn rows_in_reach(pointer: F64) -> List<Int> {
  List.filled_by(sight.rows, row => Int(row)).filter(row => sight.is_in_reach(row, pointer))
}

test "a row that's cut off is in reach only if half of it shows, and the pointer is on it" {
  expect rows_in_reach(5.0) == [1, 2, 3, 4]
  for pointer in [-5.0, 40.0, 72.0, 100.0] { expect rows_in_reach(pointer) == [2, 3, 4] }
}

test "rows are scrolled to only as far as it takes, and from the first if they don't all fit" {
  expect sight.scroll_to_show(Span.between(2, 4)) == 0.0
  expect sight.scroll_to_show(Span.between(4, 6)) == 35.0
  expect sight.scroll_to_show(Span.between(0, 1)) == -30.0
  expect sight.scroll_to_show(Span.between(3, 7)) == 30.0
}
