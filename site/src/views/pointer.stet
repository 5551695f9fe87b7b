import browser
import page
import extra/sortable/dragging
import ../drag { Drag, Handle }

// Follows a drag over the element `.rows`. `on.drop` isn't sent for a drag that's called off.
pub helper row_pointer(rows: Size, on.drop: Drag) {
  pub var drag: Drag? = none
  var has_just_dropped = false

  live gesture = dragging.drag<Handle>(
    on.lift: lift(value),
    on.follow: follow(),
    on.drop: drop(),
    on.cancel: @drag = none,
  )

  // A finger drags at once from a grip. Elsewhere it has to rest first, so that it can scroll.
  pub fn press(handle: Handle, event: PointerEvent, is_on_grip: Bool) {
    @has_just_dropped = false
    @gesture.begin(handle, event.handle, on_handle: is_on_grip)
  }

  // A finger that has hardly moved clicks as well as dropping, even if it was captured. A click
  // that a key made has a count of 0.
  pub fn is_echo_of_drop(click: PointerEvent) -> Bool {
    replace(edit @has_just_dropped, false) and click.click_count > 0
  }

  fn drop() {
    ended = @drag.take() else return
    @has_just_dropped = true
    on.drop(ended)
  }

  fn lift(handle: Handle) {
    @drag = Drag(handle)
    follow()
  }

  fn follow() {
    box = page.rect(".rows") else return
    depth = (@gesture.pointer.y - box.y) / box.height
    if edit @drag is some(drag) { drag.move_to(depth, rows) }
  }

  task keep_up {
    run while @gesture.is_lifted

    // Without this, letting go of a mouse would also click the button that was pressed.
    element = document.element("div.rows")
    @gesture.capture_in(element)

    var last_frame = await Window.next_frame()
    loop {
      now = await Window.next_frame()
      @gesture.scroll_near_edges(element, min(now - last_frame, 50.0))
      last_frame = now
      follow()
    }
  }

  task call_off {
    run while @gesture.is_lifted

    await Window.wait_for_key("Escape")
    @drag = none
    @gesture.stop()
  }
}
