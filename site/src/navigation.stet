// Which page is open, which goes by the address.
import router
import ./folio { Folio, Length }
import ./shelf

live named = Folio.read(router.query("page") else "")

pub live open_folio = @named else (shelf.so_far.unfinished_pages().first() else Folio.bound(1))
pub live is_page_named = @named is not none

// Gives the open page its own address, with no new step for Back, and says whether the old one was
// broken and not just bare. This also keeps the page from turning by itself when it's won.
pub fn name_open_page() -> Bool {
  was_broken = router.query("page") is not none
  router.replace("?page={@open_folio.id()}")
  was_broken
}

pub fn turn_to(page: Folio) { router.push("?page={page.id()}") }

pub fn draw_loose_leaf(length: Length) { turn_to(:loose(length, u32(Random.below(1_000_000)))) }
