// The illuminator's supplies and tools, which lie beside the parchment.
import icons { Icon }
import ../game { Game }
import ../letters { Letter }
import ../sheet { Sheet }
import ../wording
import ./initials { Versal }

pub view Gold(sheet: Sheet) {
  <div class="gold">
    for leaf in 0..sheet.puzzle.allowance {
      <span class="leaf" class.spent={leaf >= sheet.gold_left()}></span>
    }
    <p>{wording.gold(sheet)}</p>
  </div>
}

pub view Alphabet(edit game: Game) {
  <div class="alphabet" role="group" aria-label="Initials">
    for letter in Letter.all {
      <button
        class="plain"
        class.used={@game.sheet.margin.letters.has(letter)}
        aria-label={letter.capital()}
        on.click={@game.choose(letter)}
      >
        <Versal letter={letter}/>
      </button>
    }
    <button
      class="plain scrape"
      aria-label="Scrape away the initial"
      title="Scrape away the initial"
      disabled={@game.selected_initials().is_empty()}
      on.click={@game.scrape()}
    >
      <Icon name={icons.eraser}/>
    </button>
  </div>
}

pub view Tools(edit game: Game, shows_gloss: Bool, on.hint, on.gloss) {
  <div class="tools">
    <button disabled={not @game.can_undo()} on.click={@game.undo()}>
      <Icon name={icons.undo_2}/>"Undo"
    </button>
    <button disabled={@game.is_untouched()} on.click={@game.start_over()}>
      <Icon name={icons.rotate_ccw}/>"Start over"
    </button>
    <button disabled={@game.sheet.is_won()} on.click={@game.sort()}>
      <Icon name={icons.arrow_down_a_z}/>"Sort"
    </button>
    <button disabled={@game.sheet.is_won()} on.click={on.hint()}>
      <Icon name={icons.lightbulb}/>"Hint"
    </button>
    <button
      aria-pressed={shows_gloss}
      title="Show the letters that each ending takes"
      on.click={on.gloss()}
    >
      <Icon name={icons.glasses}/>"Gloss"
    </button>
  </div>
}
