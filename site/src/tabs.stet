// Keeps a tab's open page in step with the shelf, and so with every other tab.
import ./folio { Folio }
import ./puzzle { Puzzle }
import ./sheet { Sheet }
import ./shelf

// `in_play` gives this tab's sheet. `on.move` is sent when the player has changed that, and
// `on.behind` when it has to give way to the one on the shelf.
pub helper in_step(page: Folio, puzzle: Puzzle, in_play: fn() -> Sheet, on.move, on.behind: Sheet) {
  live shelved = shelf.so_far.resume(page, puzzle)
  var seen = @shelved  // What was on the shelf when this tab last looked.

  task keep_in_step {
    restart on in_play(), @shelved

    fall_in_step()
  }

  // This also finds any moves that the tab didn't hear of.
  pub fn catch_up() {
    shelf.read_again()
    fall_in_step()
  }

  fn fall_in_step() {
    if in_play() != @seen {
      shelf.save_move(page, @seen, in_play())
      on.move()
    }

    @seen = @shelved
    if in_play() != @shelved { on.behind(@shelved) }
  }
}
