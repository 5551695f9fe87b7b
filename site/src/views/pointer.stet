import browser
import extra/sortable/dragging
import ../drag { Drag, Handle }
import ../sheet { Sheet }
import ../span { Span }
import ./scrolling

// How fast hidden rows come out from under the desk, in pixels a millisecond.
const uncovering_speed = 0.4

// Follows a drag over the element `.rows`. `on.drop` isn't sent for a drag that's called off.
pub helper row_pointer(sheet: Sheet, on.drop: Drag) {
  pub var drag: Drag? = none
  var is_press_spent = false

  live gesture = dragging.drag<Handle>(
    on.lift: lift(value),
    on.follow: follow(),
    on.drop: drop(),
    on.cancel: @drag = none,
  )

  // A finger drags at once from a grip. Elsewhere it has to rest first, so that it can scroll.
  pub fn press(handle: Handle, event: PointerEvent, is_on_grip: Bool) {
    @is_press_spent = false
    @gesture.begin(handle, event.handle, on_handle: is_on_grip)
  }

  // A finger that has hardly moved clicks as well as dropping, even if it was captured, and so may
  // a press that was called off. A click that a key made has a count of 0.
  pub fn is_echo(click: PointerEvent) -> Bool {
    click.click_count > 0 and replace(edit @is_press_spent, false)
  }

  fn drop() {
    // The page may have scrolled since the last frame.
    follow()
    ended = @drag.take() else return
    @is_press_spent = true
    on.drop(ended)
  }

  fn lift(handle: Handle) {
    @drag = Drag(handle)
    follow()
  }

  fn follow() {
    sight = scrolling.measure(sheet.lines.size) else return
    pointer = copy @gesture.pointer.y
    if edit @drag is some(drag) { drag.move_to(pointer, sight) }
  }

  fn scroll_if_over_desk(elapsed: F64) {
    sight = scrolling.measure(sheet.lines.size) else return
    hidden = sight.scroll_to_show(Span.at(sight.rows - 1))
    if @gesture.pointer.y >= sight.floor and hidden > 0.0 {
      scrolling.scroll_down(min(hidden, (elapsed * uncovering_speed).ceil()))
    }
  }

  task keep_up {
    run while @gesture.is_lifted

    // Without this, letting go of a mouse would also click the button that was pressed.
    element = document.element("div.rows")
    @gesture.capture_in(element)

    var last_frame = await Window.next_frame()
    loop {
      now = await Window.next_frame()
      elapsed = min(now - last_frame, 50.0)
      @gesture.scroll_near_edges(element, elapsed)
      scroll_if_over_desk(elapsed)
      last_frame = now
      follow()
    }
  }

  fn call_off() {
    @drag = none
    @is_press_spent = true
    @gesture.stop()
  }

  task hear_escape {
    run while @gesture.is_lifted

    await Window.wait_for_key("Escape")
    call_off()
  }

  // A handle is just a row, which may now hold something else. That goes for a press that hasn't
  // lifted anything yet too.
  task watch_sheet {
    restart on sheet

    if @gesture.is_pressed { call_off() }
  }
}
