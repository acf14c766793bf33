// The keyboard's shortcuts, and what they do.
import widgets/shortcuts
import ./draft
import ./focus
import ./game
import ./hint
import ./rules/tools { Tool }
import ./words

pub type Command = undo | redo | start_over | hint | help | pick(Tool)

pub const all: List<shortcuts.Command<Command>> = [
  shortcuts.Command { id: :undo, label: "Undo", keys: "z" },
  shortcuts.Command { id: :redo, label: "Redo", keys: "y" },
  shortcuts.Command { id: :start_over, label: "Start over", keys: "r" },
  shortcuts.Command { id: :hint, label: "Hint", keys: "h" },
  shortcuts.Command { id: :help, label: "How to play", keys: "?" },
]

// These work too, for those who try them out of habit.
const customary: List<shortcuts.Command<Command>> = [
  shortcuts.Command { id: :undo, label: "Undo", keys: "mod+z" },
  shortcuts.Command { id: :redo, label: "Redo", keys: "mod+shift+z" },
]

// The maker's tools, in the order that they're shown.
pub const tool_keys: List<(Tool, shortcuts.Keys)> = [
  (:sand, "s"), (:rock, "o"), (:palm, "p"), (:shallow, "w"),
  (:deep, "d"), (:fish, "f"), (:turn, "t"), (:remove, "x"),
  (:animal(:elephant), "1"), (:animal(:rhino), "2"), (:animal(:giraffe), "3"),
  (:animal(:zebra), "4"), (:animal(:lion), "5"), (:animal(:warthog), "6"),
  (:animal(:hyena), "7"), (:animal(:gazelle), "8"),
]

const for_drawing = all.filter(command => command.id is :undo | :redo | :help)
  + tool_keys.map(((tool, keys)) => shortcuts.Command {
    id: Command.pick(tool),
    label: words.tool_label(tool),
    keys,
  })

// The game's keys do nothing while the draft covers it.
pub live current = if draft.is_open { for_drawing } else { all }

pub var is_help_open = false
var listener = shortcuts.Listener()

pub fn press(event: KeyEvent) {
  // A held Enter mustn't press each button that the focus moves to, and rush past a win. Stet's
  // pages drop those presses too, so this is a second guard.
  if event.repeat and event.key == "Enter" { event.prevent_default() }
  if not @is_help_open { focus.enter_by_arrow(event) }
  if @listener.press(event, @current + customary) is some(command) { run(command) }
}

pub fn run(command: Command) {
  was_won = game.is_won
  match command {
    :undo => if draft.is_open { draft.go_back() } else { game.go_back() }
    :redo => if draft.is_open { draft.go_forward() } else { game.go_forward() }
    :start_over => game.start_over()
    :hint => hint.ask()
    :help => @is_help_open = true
    :pick(tool) => draft.pick(tool)
  }

  // A win gives the focus to its button, which goes when the win is taken back.
  if was_won and not game.is_won { focus.go_to_board() }
}

pub fn close_help() { @is_help_open = false }
