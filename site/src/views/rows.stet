// Each row has two buttons: its place in the margin, and its line.
import icons { Icon }
import ../game { Game }
import ../lexicon
import ../sheet { Sheet }
import ../span { Span }
import ../wording

pub view Rows(edit game: Game) {
  live is_won = @game.sheet.is_won()
  live marked: Span? = if @game.selection is :margin(span) { span } else { none }

  <div class="rows">
    <ol>
      for row in 0..@game.sheet.lines.size {
        <li>
          <button
            class="plain margin"
            class.bare={@game.sheet.margin.letters[row] is none}
            aria-label="Margin of line {row + 1}"
            aria-pressed={@marked is some(span) and span.has(row)}
            disabled={@is_won}
            on.click={@game.tap_margin(row)}
          ></button>
          <button
            class="plain line"
            class.inked={@game.sheet.lines[row].is_inked}
            aria-pressed={@game.selection == :line(row)}
            disabled={@is_won}
            on.click={@game.tap_line(row)}
          >
            <Slip sheet={@game.sheet} row={row}/>
          </button>
        </li>
      }
    </ol>
    if @marked is some(span) {
      <div class="mark" style.--top={span.top} style.--rows={span.height()}></div>
    }
  </div>
}

// A line's ending, with what's known about it.
view Slip(sheet: Sheet, row: Size) {
  live line = sheet.lines[row]
  live word = wording.word_at(sheet, row)

  <span
    class="slip"
    class.reads={sheet.reads(row)}
    class.wrong={@word is not none and not sheet.reads(row)}
  >
    <span class="ending">{@line.ending}</span>
    if lexicon.takes_one_letter(@line.ending) {
      <span class="flower" role="img" aria-label="takes only one letter">
        <Icon name={icons.flower}/>
      </span>
    }
    <span class="aside">
      if @word is some(spelled) {
        if sheet.reads(row) { {spelled.lower_ascii()} } else { "{spelled.lower_ascii()}?" }
      }
    </span>
    if @line.is_inked {
      <span class="grip" role="img" aria-label="inked"><Icon name={icons.pen_tool}/></span>
    } else {
      <span class="grip"><Icon name={icons.grip_vertical}/></span>
    }
  </span>
}
