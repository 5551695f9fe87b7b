// Finds the rows in the window, and scrolls them out from under the desk.
import browser
import page
import ../sight { Sight }
import ../span { Span }

pub fn measure(rows: Size) -> Sight? {
  (box, desk) = (try page.rect(".rows"), try page.rect(".desk"))
  is_desk_beside = desk.x >= box.x + box.width
  floor = if is_desk_beside { window.inner_height } else { min(desk.y, window.inner_height) }
  Sight { rows, top: box.y, row_height: box.height / F64(rows), floor }
}

pub fn scroll_down(pixels: F64) {
  if pixels != 0.0 { window.scroll_by(0.0, pixels) }
}

// This waits for the page to be drawn, since new words can make the desk taller.
pub action bring_into_view(span: Span, rows: Size) {
  restart if running

  await next_draw()
  if measure(rows) is some(sight) { scroll_down(sight.scroll_to_show(span)) }
}
