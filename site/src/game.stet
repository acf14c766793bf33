// The state of the game that's being played.
import extra/undo
import ./draft
import ./kept
import ./notices { Notice }
import ./progress
import ./rules/grid { Square }
import ./rules/levels { levels }
import ./rules/play { Play }
import ./rules/pools { has_split, is_peaceful }
import ./rules/stage { Stage }
import ./sound

pub var stage = kept.stage_to_reopen() else first_to_win()
pub var play = game_to_open(@stage)
pub var history = history_of(@play)

// What came of the last thing that the player did.
var last_notice = notices.about_week(@play)

// The square that the player is considering.
pub var aim: Square? = none

pub live is_won = is_peaceful(@play.oasis)

// After the last level, it's any that was skipped.
pub live next_level = match @stage {
  :level(index) => if index + 1 < levels.size { some(index + 1) } else { progress.next_unwon(0) }
  else => none
}

// The oases can be won in any order.
pub live is_summer_over = @is_won and @stage is :level(_) and progress.next_unwon(0) is none

// A draft has no par until it has been won.
pub live par: Int? = if @stage is :level(index) { levels[index].par() } else { none }

pub live best: Int? = if @stage is :level(index) {
  progress.best_weeks(levels[index])
} else {
  none
}

pub live notice = if @aim is some(square)
    and notices.about_square(@play.oasis, square) is some(about) {
  about
} else {
  @last_notice
}

// Undo never brings back a game of another oasis.
tested claim @play.start == @stage.start()

task remember_stage {
  restart on @stage

  kept.save_showing(@stage)
}

fn first_to_win() -> Stage { :level(progress.next_unwon(0) else 0) }

fn game_to_open(opened: Stage) -> Play {
  claim never uses Storage.set

  kept.game_of(opened) else Play(opened.start())
}

fn history_of(game: Play) -> undo.History<Play> {
  var steps = undo.History<Play>.new()
  for then in take game.earlier_weeks() { steps.record(then) }
  steps
}

pub fn aim_at(square: Square?) {
  @aim = if @is_won { none } else { square }
}

// News takes the place of a forecast, until the player aims again.
pub fn tell(take news: Notice) {
  @last_notice = news
  @aim = none
}

pub fn forget_hint() {
  if @last_notice.tone == :hint { tell(notices.about_week(@play)) }
}

pub fn dry(square: Square) {
  if @is_won { return }
  before = @play
  if @play.dry(square) is some(refusal) {
    tell(notices.about_refusal(before.oasis, square, refusal))
    @aim = square
    sound.play(:refused)
    return
  }

  @history.record(before)
  if @is_won and @stage is :level(index) { progress.record(levels[index], @play) }
  kept.save_game(@stage, @play)
  tell(notices.about_move(before.oasis, square, @play))
  is_split = has_split(before.oasis.terrain, @play.oasis.terrain)
  sound.play(if @is_won { :won } else if is_split { :split } else { :dried })
}

pub fn go_back() {
  if @history.undo(edit @play) { settle_on_week() }
}

pub fn go_forward() {
  if @history.redo(edit @play) { settle_on_week() }
}

// Starting over is a step like any other, so Undo takes it back.
pub fn start_over() {
  start = Play(@stage.start())
  if @play == start { return }
  @history.change(edit @play, it => it = start)
  settle_on_week()
}

// Choosing the level that's open loses nothing, but each try starts afresh.
pub fn open(chosen: Stage) {
  claim never uses Storage.set

  draft.close()
  if chosen == @stage and chosen is :level(_) { return }
  @stage = chosen
  @play = game_to_open(chosen)
  @history = history_of(@play)
  tell(notices.about_week(@play))
}

fn settle_on_week() {
  kept.save_game(@stage, @play)
  sound.play(:undone)
  tell(notices.about_week(@play))
}
