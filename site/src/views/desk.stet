// The illuminator's supplies and tools, which lie beside the parchment.
import icons { Icon }
import ../folio { Folio }
import ../game { Game }
import ../letters { Letter }
import ../sheet { Sheet }
import ../wording
import ./colophon { Colophon }
import ./initials { Versal }

pub view Desk(open: Folio, edit game: Game, shows_gloss: Bool, on.hint, on.gloss, on.calendar) {
  var is_copied = false  // Whether the result has been copied, and no move has been made since.
  live has_news = @game.notice is not none or @game.hinted is not none

  task forget_copy {
    restart on @game.sheet

    @is_copied = false
  }

  <div class="desk">
    <Gold sheet={@game.sheet}/>
    <p class="status-line" class.notice={@has_news} role="status">
      {if @is_copied { "Copied." } else { wording.status(@game) }}
    </p>
    if @game.sheet.is_won() {
      <Colophon
        open={open}
        sheet={@game.sheet}
        on.calendar={on.calendar()}
        on.copy={@is_copied = value}
      />
    } else {
      <Alphabet game={edit @game}/>
    }
    <Tools game={edit @game} shows_gloss={shows_gloss} on.hint={on.hint()} on.gloss={on.gloss()}/>
  </div>
}

view Gold(sheet: Sheet) {
  <div class="gold">
    for leaf in 0..sheet.puzzle.allowance {
      <span class="leaf" class.spent={leaf >= sheet.gold_left()}></span>
    }
    <p>{wording.gold(sheet)}</p>
  </div>
}

view Alphabet(edit game: Game) {
  <div class="alphabet" role="group" aria-label="Initials">
    for letter in Letter.all {
      <button
        class="plain"
        class.used={@game.sheet.margin.letters.has(letter)}
        aria-label={letter.capital()}
        on.click={@game.choose(letter)}
      >
        <Versal letter={letter}/>
      </button>
    }
    <button
      class="plain scrape"
      aria-label="Scrape away the initial"
      title="Scrape away the initial"
      disabled={@game.selected_initials().is_empty()}
      on.click={@game.scrape()}
    >
      <Icon name={icons.eraser}/>
    </button>
  </div>
}

view Tools(edit game: Game, shows_gloss: Bool, on.hint, on.gloss) {
  <div class="tools">
    <button disabled={not @game.can_undo()} on.click={@game.undo()}>
      <Icon name={icons.undo_2}/>"Undo"
    </button>
    <button disabled={@game.is_untouched()} on.click={@game.start_over()}>
      <Icon name={icons.rotate_ccw}/>"Start over"
    </button>
    <button disabled={@game.sheet.is_won()} on.click={@game.sort()}>
      <Icon name={icons.arrow_down_a_z}/>"Sort"
    </button>
    <button disabled={@game.sheet.is_won()} on.click={on.hint()}>
      <Icon name={icons.lightbulb}/>"Hint"
    </button>
    <button
      aria-pressed={shows_gloss}
      title="Show the letters that each ending takes"
      on.click={on.gloss()}
    >
      <Icon name={icons.glasses}/>"Gloss"
    </button>
  </div>
}
