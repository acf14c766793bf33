// What the browser remembers from one visit to the next.
import json
import storage
import ./rules/levels { Level, levels }
import ./rules/play { Play }
import ./rules/scores { Scores, stars_for }

const key = "scores"

live saved = storage.slot(key, Scores())

pub fn best_weeks(level: Level) -> Int? { @saved.value.best.get(level.name) }

// A level that hasn't been won has no stars.
pub fn stars(level: Level) -> Int { stars_for(best_weeks(level) else return 0, level.par()) }

pub live total_stars = levels.sum(level => stars(level))

// The first level from `start` on that hasn't been won, going round to the beginning if need be.
pub fn next_unwon(start: Int) -> Int? {
  for offset in 0..levels.size {
    index = (start + offset) % levels.size
    if best_weeks(levels[index]) is none { return index }
  }

  none
}

pub fn record(level: Level, play: Play) { @saved.change(it => it.record(level, play)) }

// After a failed save, the slot no longer takes in other tabs' results, and `change` won't write
// over them. So they're read here, and saved together with this tab's. saving.stet says when.
pub fn save_unsaved() {
  if not @saved.has_failed { return }
  stored = json.try_decode<Scores>(Storage.get(:local, key) else "") else Scores()
  @saved.set(@saved.value.merged_with(stored))
}
