// The list of the player's own oases.
import widgets/dialog
import ./focus
import ./game
import ./kept
import ./own
import ./rules/challenge { Challenge }
import ./rules/design { Design }
import ./rules/flipping { flip_challenge, flip_design }
import ./rules/listing { Listing }
import ./rules/packing { board_id }
import ./rules/scores { stars_for }
import ./rules/stage { Stage }
import ./scoreboard { Stars }
import ./sharing

pub var is_open = false

pub fn open() { @is_open = true }

pub fn close() { @is_open = false }

pub view MyOases() {
  <dialog.Dialog class="panel" aria-label="My oases" on.close={close()}>
    <h2 id="my-oases" tabindex="-1" autofocus>"My oases"</h2>
    if own.has_unsaved {
      <p role="alert">"Some of this couldn't be saved, and lasts only until you leave the page."</p>
    }
    if own.newest_first.is_empty() {
      <p>"There are none yet. Make an oasis and win it, or open a link to someone else's."</p>
    }
    <ul class="list">
      for listing in own.newest_first key board_id(listing.plan()) { <Row listing={listing}/> }
    </ul>
    <footer><button on.click={close()}>"Close"</button></footer>
  </dialog.Dialog>
}

fn play(stage: Stage, event: PointerEvent) {
  close()
  game.open(stage)
  focus.go_to_board_after(event)
}

fn flip(challenge: Challenge, event: PointerEvent) {
  // It saves no game and no level's result, and lists only the mirror image.
  claim never uses Storage.set except [own.receive]
  claim before own.receive(received) { flip_challenge(challenge) == some(received) }

  mirror = flip_design(challenge.design)
  if mirror.plan != challenge.design.plan and flip_challenge(challenge) is some(flipped) {
    _ = own.receive(flipped)
  }

  // Nothing is listed without a way to win it, so then the player has to find one in a try.
  listed = own.find(mirror.plan).map(listing => Stage.own(listing.design()))
  play(listed else :mirror_try(mirror), event)
}

action ask_to_remove(design: Design) {
  skip if running

  is_sure = await dialog.confirm(
    "Remove “{design.name}”?",
    detail: "Your result and any half-played game go with it.",
    accept: "Remove",
    is_destructive: true,
  )
  if not is_sure { return }
  kept.drop_game(:own(design))
  own.remove(design.plan)
  Window.focus("my-oases")
}

view Row(listing: Listing) {
  live name = listing.design().name
  live par = listing.challenge.par()
  live stars = listing.best.map(best => stars_for(best, @par)) else 0

  <li>
    <div class="entry">
      <b>{@name}</b>
      <small>
        "Par {@par}"
        <span role="img" aria-label={@stars.with_noun("star", "stars")}>
          <Stars count={@stars}/>
        </span>
      </small>
    </div>
    <div class="actions">
      <button
        class="primary"
        aria-label="Play {@name}"
        on.click={play(:own(listing.design()), event)}
      >
        "Play"
      </button>
      <button aria-label="Flip {@name}" on.click={flip(listing.challenge, event)}>"Flip"</button>
      <button aria-label="Share {@name}" on.click={sharing.share(listing.challenge)}>
        "Share"
      </button>
      <button aria-label="Remove {@name}" on.click={ask_to_remove(listing.design())}>
        "Remove"
      </button>
    </div>
  </li>
}
