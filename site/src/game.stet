// The state of the game that's being played.
import extra/undo
import ./draft
import ./kept
import ./last_shown
import ./notices { Notice }
import ./own
import ./progress
import ./rules/grid { Square }
import ./rules/levels { levels }
import ./rules/play { Play }
import ./rules/pools { has_split, is_peaceful }
import ./rules/stage { Stage }
import ./saving
import ./sound

pub var stage = last_shown.stage_to_reopen() else first_to_win()
pub var play = game_to_open(@stage)
pub var history = history_of(@play)

// What came of the last thing that the player did.
var last_notice = notices.about_week(@play)

// The square that the player is considering.
pub var aim: Square? = none

pub live is_won = is_peaceful(@play.oasis)

// After the last level, it's any that was skipped.
pub live next_level = match @stage {
  :level(index) => if index + 1 < levels.size { some(index + 1) } else { progress.next_unwon(0) }
  else => none
}

// The oases can be won in any order.
pub live is_summer_over = @is_won and @stage is :level(_) and progress.next_unwon(0) is none

// This is none for one of the twelve, and for a try of an oasis that has never been won.
pub live listing = if @stage.design() is some(design) { own.find(design.plan) } else { none }

pub live par = if @stage is :level(index) {
  some(levels[index].par())
} else {
  @listing?.challenge.par()
}

pub live best = if @stage is :level(index) {
  progress.best_weeks(levels[index])
} else {
  @listing?.best
}

// A try has none, even if its oasis is listed.
pub live known_way = if @stage is :own(_) { @listing?.challenge } else { none }

pub live notice = if @aim is some(square)
    and notices.about_square(@play.oasis, square) is some(about) {
  about
} else {
  @last_notice
}

// Undo never brings back a game of another oasis.
tested claim @play.start == @stage.start()

task remember_stage {
  restart on @stage

  last_shown.save(@stage)
}

// This tab or another may remove the oasis that's showing.
task leave_removed {
  run while @stage is :own(_) and @listing is none

  switch_to(first_to_win())
}

fn first_to_win() -> Stage { :level(progress.next_unwon(0) else 0) }

fn game_to_open(opened: Stage) -> Play {
  claim never uses Storage.set

  kept.game_of(opened) else Play(opened.start())
}

fn history_of(game: Play) -> undo.History<Play> {
  var steps = undo.History<Play>.new()
  for then in take game.earlier_weeks() { steps.record(then) }
  steps
}

pub fn aim_at(square: Square?) {
  @aim = if @is_won { none } else { square }
}

// News takes the place of a forecast, until the player aims again.
pub fn tell(take news: Notice) {
  @last_notice = news
  @aim = none
}

pub fn forget_hint() {
  if @last_notice.tone == :hint { tell(notices.about_week(@play)) }
}

pub fn dry(square: Square) {
  if @is_won { return }
  before = @play
  if @play.dry(square) is some(refusal) {
    tell(notices.about_refusal(before.oasis, square, refusal))
    @aim = square
    sound.play(:refused)
    return
  }

  @history.record(before)
  if @is_won {
    match @stage {
      :level(index) => progress.record(levels[index], @play)
      :own(design) | :draft_try(design) | :mirror_try(design) => own.record(design, @play)
    }
  }

  saving.save_step(@stage, @play)
  tell(notices.about_move(before.oasis, square, @play))
  is_split = has_split(before.oasis.terrain, @play.oasis.terrain)
  sound.play(if @is_won { :won } else if is_split { :split } else { :dried })
}

pub fn go_back() {
  if @history.undo(edit @play) { settle_on_week() }
}

pub fn go_forward() {
  if @history.redo(edit @play) { settle_on_week() }
}

// Starting over is a step like any other, so Undo takes it back.
pub fn start_over() {
  start = Play(@stage.start())
  if @play == start { return }
  @history.change(edit @play, it => it = start)
  settle_on_week()
}

pub fn open(chosen: Stage) {
  claim never uses Storage.set

  draft.close()
  if not can_go_on_with(chosen) { switch_to(chosen) }
}

// Whether the game that's showing is the one to show, so that it keeps its Redo, or its win.
fn can_go_on_with(chosen: Stage) -> Bool {
  if chosen != @stage { return false }

  // Each try starts afresh.
  if chosen.is_try() { return false }

  // Another tab may have kept a different game of this oasis, and then that one is shown.
  kept_game = kept.game_of(chosen) else return true
  kept_game == @play
}

fn switch_to(chosen: Stage) {
  claim never uses Storage.set

  @stage = chosen
  @play = game_to_open(chosen)
  @history = history_of(@play)
  tell(notices.about_week(@play))
}

fn settle_on_week() {
  saving.save_step(@stage, @play)
  sound.play(:undone)
  tell(notices.about_week(@play))
}
