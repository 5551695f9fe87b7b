// Shows the two kinds of help, and has the shelf count them.
import ../folio { Folio }
import ../game { Game }
import ../shelf
import ./scrolling

// Call this just before asking for a hint. One that still lasts isn't counted again.
pub fn count_hint(page: Folio, game: Game) {
  if game.is_hint_new() { shelf.count_help(page, :hint) }
}

pub fn show_hinted_rows(game: Game) {
  if game.hinted is some(hint) {
    scrolling.bring_into_view(hint.span(), game.sheet.lines.size)
  }
}

pub helper gloss(page: Folio) {
  pub var is_shown = false

  pub fn toggle() {
    @is_shown = not @is_shown
    if @is_shown { shelf.count_help(page, :gloss) }
  }
}
