// Which page is open, and what's kept of the others.
import router
import storage
import ./folio { Folio, Length }
import ./progress { Progress }
import ./sheet { Sheet }

live saved = storage.slot("one-golden-initial", Progress())

pub live so_far = @saved.value

// This is worked out once, so that the page doesn't turn by itself when it's won.
var bookmark = @so_far.unfinished_pages().first() else Folio.bound(1)

pub live open_folio = Folio.read(router.query("page") else "") else @bookmark

pub fn keep(page: Folio, seen: Sheet, sheet: Sheet) {
  @saved.change(it => it.record(page, seen, sheet))
}

pub fn turn_to(page: Folio) { router.push("?page={page.id()}") }

pub fn draw_loose_leaf(length: Length) { turn_to(:loose(length, u32(Random.below(1_000_000)))) }
