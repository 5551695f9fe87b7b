// Each row has two buttons: its place in the margin, and its line.
import browser
import page
import extra/sortable/dragging
import ../drag { Drag, Handle }
import ../game { Game }
import ../span { Span }
import ./slip { Slip }

pub view Rows(edit game: Game, shows_gloss: Bool) {
  var drag: Drag? = none

  // The rows of the latest swap that was made by taps, whose lines slide past each other.
  var exchanged: Span? = none

  live pointer = dragging.drag<Handle>(
    on.lift: lift(value),
    on.follow: follow(),
    on.drop: drop(),
    on.cancel: @drag = none,
  )

  live marked: Span? = if @drag
      is some(Drag { handle: :margin(from), row, has_left_row: true, .. }) {
    @game.swept(from, row)
  } else if @game.selection is :margin(span) {
    span
  } else {
    none
  }

  task keep_up_with_drag {
    run while @pointer.is_lifted

    rows = document.element("div.rows")
    @pointer.capture_in(rows)
    var last_frame = await Window.next_frame()
    loop {
      now = await Window.next_frame()
      @pointer.scroll_near_edges(rows, min(now - last_frame, 50.0))
      last_frame = now
      follow()
    }
  }

  task call_off_drag {
    run while @pointer.is_lifted

    await Window.wait_for_key("Escape")
    @drag = none
    @pointer.stop()
  }

  fn lift(handle: Handle) {
    @exchanged = none
    @drag = Drag(handle)
    follow()
  }

  fn follow() {
    box = page.rect(".rows") else return
    depth = (@pointer.pointer.y - box.y) / box.height
    rows = @game.sheet.lines.size
    if edit @drag is some(drag) { drag.move_to(depth, rows) }
  }

  fn drop() {
    ended = @drag.take() else return
    match ended.handle {
      :line(from) if ended.has_left_row => @game.swap(from, ended.row)
      :margin(from) if ended.has_left_row => @game.sweep(from, ended.row)

      // A tap with an unsteady hand is still a tap.
      :line(from) => tap_line(from)
      :margin(from) => @game.tap_margin(from)
    }
  }

  fn tap_line(row: Size) {
    if @game.selection is :line(other) and not @game.sheet.lines[row].is_inked {
      @exchanged = Span.between(other, row)
    }

    @game.tap_line(row)
  }

  <div class="rows" on.touchmove={if @pointer.is_lifted { event.prevent_default() }}>
    <ol>
      for row, line in @game.sheet.lines key row {
        <li>
          <button
            id="margin-{row}"
            class="plain margin"
            class.bare={@game.sheet.margin.letters[row] is none}
            aria-label="Margin of line {row + 1}"
            aria-pressed={@marked is some(span) and span.has(row)}
            disabled={@game.sheet.is_won()}
            on.pointerdown={
              if not @game.sheet.is_won() {
                @pointer.begin(:margin(row), event.handle, on_handle: true)
              }
            }
            on.click={@game.tap_margin(row)}
            on.keydown={move_focus(event, "margin", row)}
          ></button>
          <button
            id="line-{row}"
            class="plain line"
            class.inked={line.is_inked}
            class.held={@drag?.handle == :line(row)}
            aria-pressed={@game.selection == :line(row)}
            disabled={@game.sheet.is_won()}
            style.--shift={@drag.map(drag => drag.shift(row, line.is_inked)) else 0.0}
            style.--came-from={distance_come(@exchanged, row)}
            on.pointerdown={
              if line.is_inked or @game.sheet.is_won() { return }
              @pointer.begin(:line(row), event.handle, on_handle: event.x > 0.8 * event.width)
            }
            on.click={tap_line(row)}
            on.keydown={move_focus(event, "line", row)}
          >
            <Slip key={line.ending} sheet={@game.sheet} row={row} shows_gloss={shows_gloss}/>
          </button>
        </li>
      }
    </ol>
    if @marked is some(span) {
      <div
        class="mark"
        class.blank={@game.sheet.margin.letters[span.top..span.bottom + 1].all(it => it is none)}
        style.--top={span.top}
        style.--rows={span.height()}
      ></div>
    }
  </div>
}

// The focus stays put at the top and bottom of the page, where no button has the id.
fn move_focus(key: KeyEvent, column: Str, row: Size) {
  if key.ctrl or key.meta or key.alt { return }
  match key.key {
    "ArrowUp" => Window.focus("{column}-{row - 1}")
    "ArrowDown" => Window.focus("{column}-{row + 1}")
    "ArrowLeft" => Window.focus("margin-{row}")
    "ArrowRight" => Window.focus("line-{row}")
    else => return
  }

  key.prevent_default()
}

fn distance_come(exchanged: Span?, row: Size) -> Int {
  span = exchanged else return 0
  if row == span.top { span.bottom - row } else if row == span.bottom { span.top - row } else { 0 }
}
