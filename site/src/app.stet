import icons { Icon }
import site
import widgets/shortcuts
import ./copier { BrowserCopier, Copier }
import ./folio { Folio }
import ./game { Game }
import ./keys
import ./letters { Letter }
import ./navigation
import ./shelf
import ./tabs
import ./views/calendar { Calendar }
import ./views/colophon { Colophon }
import ./views/contents { Contents }
import ./views/desk { Alphabet, Gold, Tools }
import ./views/help { Help }
import ./views/initials { Paints, Versal }
import ./views/parchment { Parchment }
import ./views/scrolling
import ./wording

// The page has one address and a query, so it can be served from any folder.
const config = site.Config { base: "./" }

with Copier = BrowserCopier {}

type Dialog = contents | calendar | help

var open_dialog: Dialog? = none

view Page() {
  <Paints/>
  <Scriptorium key={navigation.open_folio.id()} open={navigation.open_folio}/>
  match @open_dialog {
    some(:contents) => <Contents on.close={@open_dialog = none}/>
    some(:calendar) => <Calendar on.close={@open_dialog = none}/>
    some(:help) => <Help on.close={@open_dialog = none}/>
    none => {}
  }
}

view Scriptorium(open: Folio) {
  var entry = open.entry()
  var game = Game(shelf.so_far.resume(open, @entry.puzzle))
  var shows_gloss = false
  var is_copied = false  // Whether the result has been copied, and no move has been made since.
  var listener = shortcuts.Listener()

  live address = navigation.settled_address()

  // A new game has no steps of Undo, which would erase another tab's work.
  live tab = tabs.in_step(
    open,
    @entry.puzzle,
    () => @game.sheet,
    on.move: @address.end_warning(),
    on.behind: @game = Game(value),
  )

  task check_saved_work { shelf.check_against(open, @entry.puzzle) }

  task forget_copy {
    restart on @game.sheet

    @is_copied = false
  }

  fn perform(command: keys.Action) {
    if command == :hint {
      // Saving the hint would catch this tab up, and so take away a hint for a sheet that's gone.
      @tab.catch_up()
      if @game.is_hint_new() { shelf.count_help(open, :hint) }
    }

    command.perform(edit @game)
    if command == :hint and @game.hinted is some(hint) {
      scrolling.bring_into_view(hint.span(), @game.sheet.lines.size)
    }
  }

  fn toggle_gloss() {
    @shows_gloss = not @shows_gloss
    if @shows_gloss { shelf.count_help(open, :gloss) }
  }

  fn press(key: KeyEvent) {
    if @listener.press(key, keys.commands) is some(command) { return perform(command) }
    if key.ctrl or key.meta or key.alt { return }
    if Letter.read(key.key) is some(letter) { @game.choose(letter) }
  }

  <title>"{@entry.title} · One Golden Initial"</title>
  <main class="scriptorium dark" on.keydown={press(event)}>
    <Masthead/>
    <div class="brief">
      <p class="caption">{open.caption()}</p>
      <p class="advice">{@entry.advice}</p>
      if @address.was_broken {
        <p class="warning" role="alert">
          "That address names no page, so here is page {open.id()}."
        </p>
      }
      if shelf.is_damaged {
        <p class="warning" role="alert">"Some saved work couldn't be read."</p>
      }
    </div>
    <Parchment game={edit @game} title={@entry.title} shows_gloss={@shows_gloss}/>
    <div class="desk">
      <Gold sheet={@game.sheet}/>
      <p
        class="status-line"
        class.notice={@game.notice is not none or @game.hinted is not none}
        role="status"
      >
        {if @is_copied { "Copied." } else { wording.status(@game) }}
      </p>
      if @game.sheet.is_won() {
        <Colophon
          open={open}
          sheet={@game.sheet}
          on.calendar={@open_dialog = :calendar}
          on.copy={@is_copied = value}
        />
      } else {
        <Alphabet game={edit @game}/>
      }
      <Tools
        game={edit @game}
        shows_gloss={@shows_gloss}
        on.hint={perform(:hint)}
        on.gloss={toggle_gloss()}
      />
    </div>
  </main>
}

view Masthead() {
  <header>
    <h1><Versal letter={:o}/><span class="sr-only">"O"</span>"ne Golden Initial"</h1>
    <nav>
      <button aria-label="Contents" on.click={@open_dialog = :contents}>
        <Icon name={icons.book_open}/><span>"Contents"</span>
      </button>
      <button aria-label="Calendar" on.click={@open_dialog = :calendar}>
        <Icon name={icons.calendar_days}/><span>"Calendar"</span>
      </button>
      <button aria-label="How to play" on.click={@open_dialog = :help}>
        <Icon name={icons.scroll_text}/><span>"How to play"</span>
      </button>
    </nav>
  </header>
}
