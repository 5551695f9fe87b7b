import browser
import page
import extra/sortable/dragging
import ../drag { Drag, Handle }

// Follows a drag over the element `.rows`. `on.drop` isn't sent for a drag that's called off.
pub helper row_pointer(rows: Size, on.drop: Drag) {
  pub var drag: Drag? = none

  live gesture = dragging.drag<Handle>(
    on.lift: lift(value),
    on.follow: follow(),
    on.drop: if @drag.take() is some(ended) { on.drop(ended) },
    on.cancel: @drag = none,
  )

  // A finger drags at once from a grip. Elsewhere it has to rest first, so that it can scroll.
  pub fn press(handle: Handle, event: PointerEvent, is_on_grip: Bool) {
    @gesture.begin(handle, event.handle, on_handle: is_on_grip)
  }

  fn lift(handle: Handle) {
    @drag = Drag(handle)
    follow()
  }

  fn follow() {
    box = page.rect(".rows") else return
    depth = (@gesture.pointer.y - box.y) / box.height
    if edit @drag is some(drag) { drag.move_to(depth, rows) }
  }

  task keep_up {
    run while @gesture.is_lifted

    // Without this, letting go would also click the button that was pressed.
    element = document.element("div.rows")
    @gesture.capture_in(element)

    var last_frame = await Window.next_frame()
    loop {
      now = await Window.next_frame()
      @gesture.scroll_near_edges(element, min(now - last_frame, 50.0))
      last_frame = now
      follow()
    }
  }

  task call_off {
    run while @gesture.is_lifted

    await Window.wait_for_key("Escape")
    @drag = none
    @gesture.stop()
  }
}
