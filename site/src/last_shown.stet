// Remembers which oasis is showing, so that a reload or a new tab can go back to it.
import ./kept
import ./own
import ./rules/levels { levels }
import ./rules/listing { listing_key }
import ./rules/stage { Stage }

// What's saved under the key "showing".
fn showing_value(stage: Stage) -> Text {
  match stage {
    :level(_) => stage.name()
    :own(design) => listing_key(design.plan)
    :draft_try(_) | :mirror_try(_) => "a try"
  }
}

// A tab remembers its own oasis, and a new tab takes the one that was opened last.
pub fn save(stage: Stage) {
  claim before Storage.set(_, key, _) { key == "showing" }

  _ = Storage.set(:session, "showing", showing_value(stage))
  _ = Storage.set(:local, "showing", showing_value(stage))
}

// The oasis that was showing, if it has a kept game.
pub fn stage_to_reopen() -> Stage? {
  saved = try (Storage.get(:session, "showing") else Storage.get(:local, "showing"))
  stages = List.filled_by(levels.size, index => Stage.level(index))
    + own.newest_first.map(listing => Stage.own(listing.design()))
  stages.first_where(stage => showing_value(stage) == saved and kept.game_of(stage) is not none)
}
