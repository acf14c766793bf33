// The keyboard's shortcuts, and what they do.
import widgets/shortcuts
import ./board
import ./game
import ./hint

pub type Command = undo | redo | start_over | hint | help

pub const all: List<shortcuts.Command<Command>> = [
  shortcuts.Command { id: :undo, label: "Undo", keys: "z" },
  shortcuts.Command { id: :redo, label: "Redo", keys: "y" },
  shortcuts.Command { id: :start_over, label: "Start over", keys: "r" },
  shortcuts.Command { id: :hint, label: "Hint", keys: "h" },
  shortcuts.Command { id: :help, label: "How to play", keys: "?" },
]

// These work too, for those who try them out of habit.
const customary: List<shortcuts.Command<Command>> = [
  shortcuts.Command { id: :undo, label: "Undo", keys: "mod+z" },
  shortcuts.Command { id: :redo, label: "Redo", keys: "mod+shift+z" },
]

pub var is_help_open = false
var listener = shortcuts.Listener()

pub fn press(event: KeyEvent) {
  // A held Enter mustn't press each button that the focus moves to, and rush past a win. Stet's
  // pages drop those presses too, so this is a second guard.
  if event.repeat and event.key == "Enter" { event.prevent_default() }
  if not @is_help_open { board.enter_by_arrow(event) }
  if @listener.press(event, all + customary) is some(command) { run(command) }
}

pub fn run(command: Command) {
  was_won = game.is_won
  match command {
    :undo => game.go_back()
    :redo => game.go_forward()
    :start_over => game.start_over()
    :hint => hint.ask()
    :help => @is_help_open = true
  }

  // A win gives the focus to its button, which goes when the win is taken back.
  if was_won and not game.is_won { board.take_focus() }
}

pub fn close_help() { @is_help_open = false }
