// The half-played games that the browser keeps. Each has a key of its own, so that neither a
// spoiled game nor another tab's save can harm the rest.
import ./rules/keeping { bring_back, text_to_keep }
import ./rules/levels { Level, levels }
import ./rules/play { Play }

// What the browser wouldn't store is kept here, until the page is closed.
var unsaved = Map<Text, Text?>()

fn key_of(level: Level) -> Text { "game/{level.name}" }

pub fn save_game(level: Level, play: Play) {
  require play.start == level.start
  claim before Storage.set(_, key, value) {
    key == "game/{level.name}" and value == text_to_keep(play)
  }

  text = text_to_keep(play)
  if Storage.set(:local, key_of(level), text) {
    _ = @unsaved.swap_remove(level.name)
  } else {
    @unsaved[level.name] = text
  }
}

pub fn game_of(level: Level) -> Play? {
  text = @unsaved.get(level.name) else Storage.get(:local, key_of(level))
  bring_back(level.start, try text)
}

// A tab remembers its own oasis, and a new tab takes the one that was opened last.
pub fn save_showing(level: Level) {
  claim before Storage.set(_, key, _) { key == "showing" }

  _ = Storage.set(:session, "showing", level.name)
  _ = Storage.set(:local, "showing", level.name)
}

// The oasis that was showing, if it has a kept game.
pub fn level_to_reopen() -> Int? {
  name = try (Storage.get(:session, "showing") else Storage.get(:local, "showing"))
  levels.find_where(level => level.name == name and game_of(level) is not none)
}
