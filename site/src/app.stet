import icons { Icon }
import site
import ./folio { Folio }
import ./game { Game }
import ./shelf
import ./views/colophon { Colophon }
import ./views/contents { Contents }
import ./views/desk { Alphabet, Gold, Tools }
import ./views/initials { Paints, Versal }
import ./views/parchment { Parchment }
import ./wording

// The page has one address and a query, so it can be served from any folder.
const config = site.Config { base: "./" }

var shows_gloss = false
var shows_contents = false

view Page() {
  <Paints/>
  <Scriptorium key={shelf.open_folio.id()} open={shelf.open_folio}/>
  if @shows_contents { <Contents on.close={@shows_contents = false}/> }
}

view Scriptorium(open: Folio) {
  var entry = open.entry()
  var game = Game(shelf.so_far.resume(open, @entry.puzzle))

  task save {
    restart on @game.sheet

    shelf.keep(open, @game.sheet)
  }

  <title>"{@entry.title} · One Golden Initial"</title>
  <main class="scriptorium dark">
    <header>
      <h1><Versal letter={:o}/><span class="sr-only">"O"</span>"ne Golden Initial"</h1>
      <nav>
        <button aria-label="Contents" on.click={@shows_contents = true}>
          <Icon name={icons.book_open}/><span>"Contents"</span>
        </button>
      </nav>
    </header>
    <div class="brief">
      <p class="caption">{open.caption()}</p>
      <p class="advice">{@entry.advice}</p>
    </div>
    <Parchment game={edit @game} title={@entry.title} shows_gloss={@shows_gloss}/>
    <div class="desk">
      <Gold sheet={@game.sheet}/>
      <p class="status-line" class.notice={@game.notice is not none} role="status">
        {wording.status(@game)}
      </p>
      if @game.sheet.is_won() {
        <Colophon open={open} sheet={@game.sheet}/>
      } else {
        <Alphabet game={edit @game}/>
      }
      <Tools game={edit @game} shows_gloss={edit @shows_gloss}/>
    </div>
  </main>
}
