import icons { Icon }
import ../lexicon
import ../sheet { Sheet }
import ../wording

// A line's ending, with what's known about it. The gloss lists the letters that would complete it.
pub view Slip(sheet: Sheet, row: Size, shows_gloss: Bool) {
  live line = sheet.lines[row]
  live word = wording.word_at(sheet, row)
  live has_flower = lexicon.takes_one_letter(@line.ending)

  <span
    class="slip"
    class.crowded={@has_flower and @line.ending.size > 5}
    class.reads={sheet.reads(row)}
    class.wrong={@word is not none and not sheet.reads(row)}
  >
    <span class="ending">{@line.ending}</span>
    if @has_flower {
      <span class="flower" role="img" aria-label="takes only one letter">
        <Icon name={icons.flower}/>
      </span>
    }
    if shows_gloss and not sheet.reads(row) {
      <span class="gloss">
        {lexicon.letters_for(@line.ending).map(it => it.capital()).join(" ")}
      </span>
    } else {
      <span class="aside">
        if @word is some(spelled) {
          if sheet.reads(row) { {spelled.lower_ascii()} } else { "{spelled.lower_ascii()}?" }
        }
      </span>
    }
    if @line.is_inked {
      <span class="grip" role="img" aria-label="inked"><Icon name={icons.pen_tool}/></span>
    } else {
      <span class="grip"><Icon name={icons.grip_vertical}/></span>
    }
  </span>
}
