// The page that's being illuminated: a picture, with the rows' buttons laid over it.
import ../art/layout { Layout, head_height, initials_right, page_width, text_left, text_right }
import ../art/vines
import ../game { Game }
import ../sheet { Sheet }
import ./initials { Gilded, Sketch }
import ./ivy { Ivy, Underdrawing }
import ./rows { Rows }

// This is where the style sheets move the desk below the parchment.
const narrow_window = "(max-width: 799px)"

var is_narrow = Window.matches_media(narrow_window)

task follow_width {
  loop {
    await Window.wait_for(["resize"])
    @is_narrow = Window.matches_media(narrow_window)
  }
}

pub view Parchment(edit game: Game, title: Str, shows_gloss: Bool) {
  live page_layout = Layout { rows: @game.sheet.lines.size, is_narrow: @is_narrow }

  <section
    class="parchment"
    aria-label="The page"
    style.--page-width={page_width}
    style.--page-height={@page_layout.height()}
    style.--head-height={head_height}
    style.--row-height={@page_layout.row_height()}
    style.--text-left={text_left}
    style.--text-right={text_right}
    style.--initials-right={initials_right}
  >
    <Picture sheet={@game.sheet} page_layout={@page_layout}/>
    <h2>{title}</h2>
    <Rows game={edit @game} shows_gloss={shows_gloss}/>
  </section>
}

view Picture(sheet: Sheet, page_layout: Layout) {
  live finished = sheet.finished_initials()

  <svg viewBox="0 0 {page_width} {page_layout.height()}" aria-hidden="true">
    <Underdrawing vine={vines.whole_frame(page_layout)}/>
    for initial in @finished key (initial.letter, initial.span) {
      <Ivy vine={vines.around(page_layout, initial.span)}/>
    }
    if sheet.is_won() { <Ivy vine={vines.border(page_layout)}/> }
    <g class="corners"><Ivy vine={vines.bosses(page_layout)}/></g>
    for initial in sheet.margin.initials() key (initial.letter, initial.span) {
      panel = page_layout.panel(initial.span)
      if @finished.has(initial) {
        <Gilded letter={initial.letter} panel={panel}/>
      } else {
        <Sketch letter={initial.letter} panel={panel}/>
      }
    }
  </svg>
}
