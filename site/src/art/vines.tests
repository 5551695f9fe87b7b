test "the vines stay on the parchment, however many lines it has" {
  page = Layout { rows: each(1..=15), is_narrow: each(false, true) }
  ornaments = around(page, Span.between(0, page.rows - 1)).ornaments + border(page).ornaments
  expect ornaments.all(
    it => 8.0 < it.at.x < page_width - 8.0 and 8.0 < it.at.y < page.height() - 8.0
  )
}

test "a group's vine has a rose on each side of each of its rows, and of no others" {
  page = Layout { rows: 10 }
  roses = around(page, Span.between(3, 4)).ornaments.filter(it => it.shape == :rose)
  rows = roses.map(rose => ((rose.at.y - head_height) / page.row_height()).floor())
  expect rows == [3.0, 3.0, 4.0, 4.0]
}
