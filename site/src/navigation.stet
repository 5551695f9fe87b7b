// Which page is open, which goes by the address.
import router
import ./folio { Folio, Length }
import ./shelf

live named = Folio.read(router.query("page") else "")

pub live open_folio = @named else (shelf.so_far.unfinished_pages().first() else Folio.bound(1))

// Gives the open page its own address in place of a bare or broken one, with no new step for Back.
// This also keeps the page from turning by itself when it's won.
pub helper settled_address() {
  pub var was_broken = false  // Whether to warn that a broken address led here.

  task settle {
    run while @named is none

    @was_broken = router.query("page") is not none
    router.replace("?page={@open_folio.id()}")
  }

  pub fn end_warning() { @was_broken = false }
}

pub fn turn_to(page: Folio) { router.push("?page={page.id()}") }

pub fn draw_loose_leaf(length: Length) { turn_to(:loose(length, u32(Random.below(1_000_000)))) }
