// The half-played games that the browser keeps. Each has a key of its own, so that neither a
// spoiled game nor another tab's save can harm the rest.
import storage
import ./rules/keeping { bring_back, game_key, text_to_keep }
import ./rules/play { Play }
import ./rules/stage { Stage }

// `stored` is the text that this one failed to replace.
data Unsaved { text: Text?, stored: Text? }

// The last save wins, so an unsaved game is stale once another tab has changed what's stored.
fn Unsaved.is_stale(self, key: Str) -> Bool { @stored != Storage.get(:local, key) }

// What the browser wouldn't store is kept here, until the page is closed or it's stale.
var unsaved = Map<Text, Unsaved>()

// A stale game is dropped at once, or it would come back if the other tab undid its change.
live other_tabs =
  storage.watch("", on.outside_change: @unsaved.retain((key, game) => not game.is_stale(key)))

// `failed_again` is for an oasis whose last save failed too. A try, or a game that's won or at its
// start, has `nothing_to_keep`.
pub type Outcome = saved | failed | failed_again | nothing_to_keep

pub fn save_game(stage: Stage, play: Play) -> Outcome {
  require play.start == stage.start()
  claim before Storage.set(_, key, value) {
    game_key(stage) == some(key) and value == text_to_keep(play)
  }

  key = game_key(stage) else return :nothing_to_keep
  text = text_to_keep(play)
  had_failed = @unsaved.has(key)
  is_saved = Storage.set(:local, key, text)
  if is_saved {
    _ = @unsaved.swap_remove(key)
  } else {
    @unsaved[key] = Unsaved { text, stored: Storage.get(:local, key) }
  }

  if text is none { return :nothing_to_keep }
  if is_saved { :saved } else if had_failed { :failed_again } else { :failed }
}

pub fn drop_game(stage: Stage) { _ = save_game(stage, Play(stage.start())) }

pub fn game_of(stage: Stage) -> Play? {
  bring_back(stage.start(), try text_under(try game_key(stage)))
}

// A stale game is still here if this tab has missed the news of another's save.
fn text_under(key: Str) -> Text? {
  if @unsaved.get(key) is some(game) and not game.is_stale(key) { return game.text }
  Storage.get(:local, key)
}
