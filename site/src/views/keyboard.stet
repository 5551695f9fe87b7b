import widgets/shortcuts
import ../game { Game }
import ../keys
import ../letters { Letter }

// The page's `main`, which hears the keys that play the game.
pub view Keyboard(edit game: Game, children: view(), on.hint, ...main) {
  var listener = shortcuts.Listener()

  fn press(key: KeyEvent) {
    match @listener.press(key, keys.commands) {
      some(:scrape) => @game.scrape()
      some(:put_down) => @game.select(:nothing)
      some(:undo) => @game.undo()
      some(:hint) => on.hint()
      none if key.ctrl or key.meta or key.alt => {}
      none => if Letter.read(key.key) is some(letter) { @game.choose(letter) }
    }
  }

  <main ... on.keydown={press(event)}>children()</main>
}
