// The keyboard's commands. A letter key isn't one of them, since it chooses that letter.
import widgets/shortcuts { Command }

pub type Action = scrape | put_down | undo | hint

pub const commands: List<Command<Action>> = [
  Command { id: :scrape, label: "Scrape away the initial", keys: "backspace" },
  Command { id: :put_down, label: "Clear the selection", keys: "escape" },
  Command { id: :undo, label: "Undo", keys: "mod+z" },
  Command { id: :hint, label: "Hint", keys: "?" },
]
