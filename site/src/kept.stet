// The half-played games that the browser keeps. Each has a key of its own, so that neither a
// spoiled game nor another tab's save can harm the rest.
import storage
import ./own
import ./rules/keeping { bring_back, key_of, text_to_keep }
import ./rules/levels { levels }
import ./rules/listing { key_for }
import ./rules/play { Play }
import ./rules/stage { Stage }

// `stored` is the text that this one failed to replace.
data Unsaved { text: Text?, stored: Text? }

// What the browser wouldn't store is kept here, until the page is closed or another tab saves a
// game of that oasis.
var unsaved = Map<Text, Unsaved>()

live other_tabs = storage.watch(
  "",
  on.outside_change: @unsaved.retain((key, game) => game.stored == Storage.get(:local, key)),
)

pub fn save_game(stage: Stage, play: Play) {
  require play.start == stage.start()
  claim before Storage.set(_, key, value) {
    key_of(stage) == some(key) and value == text_to_keep(play)
  }

  key = key_of(stage) else return
  text = text_to_keep(play)
  if Storage.set(:local, key, text) {
    _ = @unsaved.swap_remove(key)
  } else {
    if stage is :own(_) and text is not none and not @unsaved.has(key) { own.warn_of_unsaved() }
    @unsaved[key] = Unsaved { text, stored: Storage.get(:local, key) }
  }
}

pub fn drop_game(stage: Stage) { save_game(stage, Play(stage.start())) }

pub fn game_of(stage: Stage) -> Play? {
  key = try key_of(stage)

  // This tab may have missed another's save.
  stored = Storage.get(:local, key)
  text = if @unsaved.get(key) is some(game) and game.stored == stored { game.text } else { stored }
  bring_back(stage.start(), try text)
}

// The oasis that's showing is saved under this name.
fn name_of(stage: Stage) -> Text {
  match stage {
    :level(_) => stage.name()
    :own(design) => key_for(design.plan)
    :trial(_, _) => "a try"
  }
}

// A tab remembers its own oasis, and a new tab takes the one that was opened last.
pub fn save_showing(stage: Stage) {
  claim before Storage.set(_, key, _) { key == "showing" }

  _ = Storage.set(:session, "showing", name_of(stage))
  _ = Storage.set(:local, "showing", name_of(stage))
}

// The oasis that was showing, if it has a kept game.
pub fn stage_to_reopen() -> Stage? {
  name = try (Storage.get(:session, "showing") else Storage.get(:local, "showing"))
  stages = List.filled_by(levels.size, index => Stage.level(index))
    + own.newest_first.map(listing => Stage.own(listing.design()))
  stages.first_where(stage => name_of(stage) == name and game_of(stage) is not none)
}
