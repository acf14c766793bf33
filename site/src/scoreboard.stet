// The views that keep score: the row of levels, the count of weeks, and the result of a win.
import icons { Icon }
import ./draft
import ./focus
import ./game
import ./progress
import ./rules/levels { levels }
import ./rules/scores { most_stars, stars_for }
import ./sharing

pub view LevelList() {
  <nav aria-label="Oases">
    for index, level in levels key index {
      stars = progress.stars(level)
      <button
        class="plain"
        class.won={stars > 0}
        aria-label="Oasis {index + 1}, {level.name}, {stars.with_noun("star", "stars")}"
        aria-current={
          if game.stage == :level(index) and not draft.is_open { "true" } else { "false" }
        }
        data-tip={level.name}
        on.click={game.open(:level(index))}
      >
        "{index + 1}"<Stars count={stars}/>
      </button>
    }
  </nav>
}

pub view Stars(count: Int) {
  <span class="stars" aria-hidden="true">
    for star in 0..most_stars {
      <span class.earned={star < count}><Icon name={icons.star}/></span>
    }
  </span>
}

pub view Tally() {
  <dl class="tally">
    <div class.over={game.par is some(par) and game.play.weeks() > par}>
      <dt>"Weeks"</dt><dd>"{game.play.weeks()}"</dd>
    </div>
    <div><dt>"Par"</dt><dd>{figure(game.par)}</dd></div>
    <div><dt>"Your best"</dt><dd>{figure(game.best)}</dd></div>
  </dl>
}

fn figure(weeks: Int?) -> Text { weeks.map(it => "{it}") else "–" }

fn move_on(index: Int, event: PointerEvent) {
  game.open(:level(index))
  focus.go_to_board_after(event)
}

pub view Victory() {
  live weeks = game.play.weeks()
  live par = game.par else @weeks
  live stars = stars_for(@weeks, @par)

  <div class="victory">
    <span role="img" aria-label={@stars.with_noun("star", "stars")}><Stars count={@stars}/></span>
    <div class="verdict">
      <h2 role="status">"Peace in {@weeks.with_noun("week", "weeks")}"</h2>
      <p>
        if @weeks > @par {
          "It can be done in {@par}."
        } else if game.stage is :level(_) {
          "It can't be done in fewer."
        } else {
          "No shorter way is known."
        }
        if game.is_summer_over {
          " The rains have come, and you have {progress.total_stars} of {levels.size * most_stars} stars."
        }
      </p>
    </div>
    if game.next_level is some(next) {
      <button class="primary" autofocus on.click={move_on(next, event)}>
        "Next oasis"<Icon name={icons.arrow_right}/>
      </button>
    } else if game.listing is some(listing) {
      <button class="primary" autofocus on.click={sharing.share(listing.challenge)}>
        "Share"<Icon name={icons.share_2}/>
      </button>
    }
  </div>
}
