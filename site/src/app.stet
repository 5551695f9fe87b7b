import router
import ./folio { Folio }
import ./game { Game }
import ./sheet { Sheet }
import ./views/desk { Alphabet, Gold, Tools, Versal }
import ./views/initials { Paints }
import ./views/parchment { Parchment }
import ./wording

live open_folio = Folio.read(router.query("page") else "") else Folio.bound(1)

var shows_gloss = false

view Page() {
  <Paints/>
  <Scriptorium key={@open_folio.id()} open={@open_folio}/>
}

view Scriptorium(open: Folio) {
  var entry = open.entry()
  var game = Game(Sheet(@entry.puzzle))

  <main class="scriptorium dark">
    <header>
      <h1><Versal letter={:o}/><span class="sr-only">"O"</span>"ne Golden Initial"</h1>
    </header>
    <div class="brief">
      <p class="caption">{open.caption()}</p>
      <p class="advice">{@entry.advice}</p>
    </div>
    <Parchment game={edit @game} title={@entry.title} shows_gloss={@shows_gloss}/>
    <div class="desk">
      <Gold sheet={@game.sheet}/>
      <p class="status-line" class.notice={@game.notice is not none} role="status">
        {wording.status(@game)}
      </p>
      <Alphabet game={edit @game}/>
      <Tools game={edit @game} shows_gloss={edit @shows_gloss}/>
    </div>
  </main>
}
