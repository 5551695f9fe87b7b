import icons { Icon }
import site
import ./copier { BrowserCopier, Copier }
import ./folio { Folio }
import ./game { Game }
import ./navigation
import ./shelf
import ./tabs
import ./views/aids
import ./views/calendar { Calendar }
import ./views/contents { Contents }
import ./views/desk { Desk }
import ./views/help { Help }
import ./views/initials { Paints, Versal }
import ./views/keyboard { Keyboard }
import ./views/parchment { Parchment }

// The page has one address and a query, so it can be served from any folder.
const config = site.Config { base: "./" }

with Copier = BrowserCopier {}

type Dialog = contents | calendar | help

var open_dialog: Dialog? = none

view Page() {
  <Paints/>
  <Scriptorium key={navigation.open_folio.id()} open={navigation.open_folio}/>
  match @open_dialog {
    some(:contents) => <Contents on.close={@open_dialog = none}/>
    some(:calendar) => <Calendar on.close={@open_dialog = none}/>
    some(:help) => <Help on.close={@open_dialog = none}/>
    none => {}
  }
}

view Scriptorium(open: Folio) {
  var entry = open.entry()
  var game = Game(shelf.so_far.resume(open, @entry.puzzle))
  live gloss = aids.gloss(open)
  live address = navigation.settled_address()

  // A new game has no steps of Undo, which would erase another tab's work.
  live tab = tabs.in_step(
    open,
    @entry.puzzle,
    () => @game.sheet,
    on.move: @address.end_warning(),
    on.behind: @game = Game(value),
  )

  task check_saved_work { shelf.check_against(open, @entry.puzzle) }

  fn ask_for_hint() {
    // Saving the hint would catch this tab up, and so take away a hint for a sheet that's gone.
    @tab.catch_up()
    aids.count_hint(open, @game)
    @game.ask_for_hint()
    aids.show_hinted_rows(@game)
  }

  <title>"{@entry.title} · One Golden Initial"</title>
  <Keyboard class="scriptorium dark" game={edit @game} on.hint={ask_for_hint()}>
    <Masthead/>
    <div class="brief">
      <p class="caption">{open.caption()}</p>
      <p class="advice">{@entry.advice}</p>
      if @address.was_broken {
        <p class="warning" role="alert">
          "That address names no page, so here is page {open.id()}."
        </p>
      }
      if shelf.is_damaged {
        <p class="warning" role="alert">"Some saved work couldn't be read."</p>
      }
    </div>
    <Parchment game={edit @game} title={@entry.title} shows_gloss={@gloss.is_shown}/>
    <Desk
      open={open}
      game={edit @game}
      shows_gloss={@gloss.is_shown}
      on.hint={ask_for_hint()}
      on.gloss={@gloss.toggle()}
      on.calendar={@open_dialog = :calendar}
    />
  </Keyboard>
}

view Masthead() {
  <header>
    <h1><Versal letter={:o}/><span class="sr-only">"O"</span>"ne Golden Initial"</h1>
    <nav>
      <button aria-label="Contents" on.click={@open_dialog = :contents}>
        <Icon name={icons.book_open}/><span>"Contents"</span>
      </button>
      <button aria-label="Calendar" on.click={@open_dialog = :calendar}>
        <Icon name={icons.calendar_days}/><span>"Calendar"</span>
      </button>
      <button aria-label="How to play" on.click={@open_dialog = :help}>
        <Icon name={icons.scroll_text}/><span>"How to play"</span>
      </button>
    </nav>
  </header>
}
