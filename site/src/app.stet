import ./folio { Folio }
import ./game { Game }
import ./shelf
import ./views/desk { Alphabet, Gold, Tools, Versal }
import ./views/initials { Paints }
import ./views/parchment { Parchment }
import ./wording

var shows_gloss = false

view Page() {
  <Paints/>
  <Scriptorium key={shelf.open_folio.id()} open={shelf.open_folio}/>
}

view Scriptorium(open: Folio) {
  var entry = open.entry()
  var game = Game(shelf.so_far.resume(open, @entry.puzzle))

  task save {
    restart on @game.sheet

    shelf.keep(open, @game.sheet)
  }

  <main class="scriptorium dark">
    <header>
      <h1><Versal letter={:o}/><span class="sr-only">"O"</span>"ne Golden Initial"</h1>
    </header>
    <div class="brief">
      <p class="caption">{open.caption()}</p>
      <p class="advice">{@entry.advice}</p>
    </div>
    <Parchment game={edit @game} title={@entry.title} shows_gloss={@shows_gloss}/>
    <div class="desk">
      <Gold sheet={@game.sheet}/>
      <p class="status-line" class.notice={@game.notice is not none} role="status">
        {wording.status(@game)}
      </p>
      <Alphabet game={edit @game}/>
      <Tools game={edit @game} shows_gloss={edit @shows_gloss}/>
    </div>
  </main>
}
