// What to tell a player who asks for a hint.
import ./grid { Square }
import ./levels { Level }
import ./play { Play }

// `weeks` counts this one. `go_back` has the week to return to, which is 0 for the start.
pub type Advice = dry(square: Square, weeks: Int) | go_back(week: Int)

// Off the level's own way, a hint searches this many weeks ahead.
pub const foresight = 4

// The next move of the level's own way, if the player has got to one of its weeks by any route.
pub fn on_the_way(level: Level, play: Play) -> Advice? {
  square = try level.way.get(play.weeks())
  var model = Play(level.start)
  for move in level.way[..play.weeks()] { _ = model.dry(move) }
  if model.oasis == play.oasis { :dry(square, level.par() - play.weeks()) } else { none }
}

// The latest week in which the player was still on the level's own way.
pub fn last_week_on_the_way(level: Level, play: Play) -> Int {
  var replay = Play(level.start), week = 0
  for square in play.dried {
    _ = replay.dry(square)
    if on_the_way(level, replay) is not none { week = replay.weeks() }
  }

  week
}
