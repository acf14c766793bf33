// The views that keep score: the row of levels, the count of weeks, and the result of a win.
import icons { Icon }
import ./board
import ./draft
import ./game
import ./progress
import ./rules/levels { levels }
import ./rules/scores { most_stars, stars_for }

pub view LevelList() {
  <nav aria-label="Oases">
    for index, level in levels key index {
      stars = progress.stars(level)
      <button
        class="plain"
        class.won={stars > 0}
        aria-label="Oasis {index + 1}, {level.name}, {stars.with_noun("star", "stars")}"
        aria-current={
          if index == game.level_index and not draft.is_open { "true" } else { "false" }
        }
        data-tip={level.name}
        on.click={game.open_level(index)}
      >
        "{index + 1}"<Stars count={stars}/>
      </button>
    }
  </nav>
}

view Stars(count: Int) {
  <span class="stars" aria-hidden="true">
    for star in 0..most_stars {
      <span class.earned={star < count}><Icon name={icons.star}/></span>
    }
  </span>
}

pub view Tally() {
  <dl class="tally">
    <div class.over={game.play.weeks() > game.level.par()}>
      <dt>"Weeks"</dt><dd>"{game.play.weeks()}"</dd>
    </div>
    <div><dt>"Par"</dt><dd>"{game.level.par()}"</dd></div>
    <div>
      <dt>"Your best"</dt>
      <dd>
        if progress.best_weeks(game.level) is some(best) { "{best}" } else { "–" }
      </dd>
    </div>
  </dl>
}

// The button goes when it's pressed, so someone at the keyboard is put back on the board.
fn move_on(index: Int, event: PointerEvent) {
  game.open_level(index)
  if event.click_count == 0 { board.take_focus() }
}

pub view Victory() {
  live weeks = game.play.weeks()
  live par = game.level.par()
  live stars = stars_for(@weeks, @par)

  <div class="victory">
    <span role="img" aria-label={@stars.with_noun("star", "stars")}><Stars count={@stars}/></span>
    <div class="verdict">
      <h2 role="status">"Peace in {@weeks.with_noun("week", "weeks")}"</h2>
      <p>
        if @weeks <= @par { "It can't be done in fewer." } else { "It can be done in {@par}." }
        if game.is_summer_over {
          " The rains have come, and you have {progress.total_stars} of {levels.size * most_stars} stars."
        }
      </p>
    </div>
    if game.next_level is some(next) {
      <button class="primary" autofocus on.click={move_on(next, event)}>
        "Next oasis"<Icon name={icons.arrow_right}/>
      </button>
    }
  </div>
}
