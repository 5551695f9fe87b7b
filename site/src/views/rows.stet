// Each row has two buttons: its place in the margin, and its line.
import ../drag { Drag }
import ../game { Game }
import ../puzzle { Line }
import ../span { Span }
import ./pointer { row_pointer }
import ./slip { Slip }

// The last fifth of a line is its grip.
const grip_start = 0.8

data Exchange { rows: Span, lines: List<Line> }

pub view Rows(edit game: Game, shows_gloss: Bool) {
  // The latest swap that was made by taps, whose lines slide past each other.
  var exchanged: Exchange? = none

  live pointer = row_pointer(@game.sheet, on.drop: drop(value))
  live marked = marked_rows(@game, @pointer.drag)
  live is_won = @game.sheet.is_won()

  fn drop(ended: Drag) {
    to = ended.row else return
    @exchanged = none
    match ended.handle {
      :line(from) if ended.has_left_row => @game.swap(from, to)
      :margin(from) if ended.has_left_row => @game.sweep(from, to)

      // A tap with an unsteady hand is still a tap.
      :line(from) => tap_line(from)
      :margin(from) => @game.tap_margin(from)
    }
  }

  fn tap_line(row: Size) {
    if @game.selection is :line(other) and not @game.sheet.lines[row].is_inked {
      lines = @game.sheet.lines
      @exchanged = Exchange { rows: Span.between(other, row), lines: [lines[other], lines[row]] }
    }

    @game.tap_line(row)
  }

  <div class="rows" on.touchmove={if @pointer.drag is not none { event.prevent_default() }}>
    <ol>
      for row, line in @game.sheet.lines key row {
        <li>
          <button
            id="margin-{row}"
            class="plain margin"
            class.bare={@game.sheet.margin.letters[row] is none}
            aria-label="Margin of line {row + 1}"
            aria-pressed={@marked is some(span) and span.has(row)}
            disabled={@is_won}
            on.pointerdown={if not @is_won { @pointer.press(:margin(row), event, true) }}
            on.click={if not @pointer.is_echo(event) { @game.tap_margin(row) }}
            on.keydown={move_focus(event, "margin", row, @game.sheet.lines.size)}
          ></button>
          <button
            id="line-{row}"
            class="plain line"
            class.inked={line.is_inked}
            class.held={@pointer.drag?.handle == :line(row)}
            aria-pressed={@game.selection == :line(row)}
            disabled={@is_won}
            style.--shift={@pointer.drag.map(drag => drag.shift(row, line.is_inked)) else 0.0}
            style.--came-from={distance_come(@exchanged, line, row)}
            on.pointerdown={
              if line.is_inked or @is_won { return }
              @pointer.press(:line(row), event, event.x > grip_start * event.width)
            }
            on.click={if line.is_inked or not @pointer.is_echo(event) { tap_line(row) }}
            on.keydown={move_focus(event, "line", row, @game.sheet.lines.size)}
          >
            <Slip key={line.ending} sheet={@game.sheet} row={row} shows_gloss={shows_gloss}/>
          </button>
        </li>
      }
    </ol>
    if @marked is some(span) {
      <div
        class="mark"
        class.blank={@game.sheet.margin.letters[span.top..span.bottom + 1].all(it => it is none)}
        style.--top={span.top}
        style.--rows={span.height()}
      ></div>
    }
  </div>
}

// During a drag along the margin, the mark shows what letting go would do.
fn marked_rows(game: Game, drag: Drag?) -> Span? {
  if drag is some(Drag { handle: :margin(from), row: some(row), has_left_row: true, .. }) {
    return game.swept(from, row)
  }

  if game.selection is :margin(span) { span } else { none }
}

fn move_focus(key: KeyEvent, column: Str, row: Size, rows: Size) {
  if key.ctrl or key.meta or key.alt { return }
  match key.key {
    "ArrowUp" => Window.focus("{column}-{max(row - 1, 0)}")
    "ArrowDown" => Window.focus("{column}-{min(row + 1, rows - 1)}")
    "ArrowLeft" => Window.focus("margin-{row}")
    "ArrowRight" => Window.focus("line-{row}")
    else => return
  }

  key.prevent_default()
}

fn distance_come(exchanged: Exchange?, line: Line, row: Size) -> Int {
  exchange = exchanged else return 0

  // Sort may since have put other lines in those rows.
  if not exchange.lines.has(line) { return 0 }

  span = exchange.rows
  if row == span.top { span.bottom - row } else if row == span.bottom { span.top - row } else { 0 }
}
