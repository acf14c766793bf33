// What the browser remembers from one visit to the next.
import storage
import ./rules/levels { Level, levels }
import ./rules/play { Play }
import ./rules/scores { Scores, stars_for }

live saved = storage.slot("scores", Scores())

pub fn best_weeks(level: Level) -> Int? { @saved.value.best.get(level.name) }

// A level that hasn't been won has no stars.
pub fn stars(level: Level) -> Int { stars_for(best_weeks(level) else return 0, level.par()) }

pub live total_stars = levels.sum(level => stars(level))

// The first level from `start` on that hasn't been won, going round to the beginning if need be.
pub fn next_unwon(start: Int) -> Int? {
  for offset in 0..levels.size {
    index = (start + offset) % levels.size
    if best_weeks(levels[index]) is none { return index }
  }

  none
}

pub fn record(level: Level, play: Play) { @saved.change(it => it.record(level, play)) }
