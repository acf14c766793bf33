// Works out a hint, a little in each frame, and keeps it until the oasis changes.
import ./draft
import ./game
import ./notices
import ./rules/advice { Advice, Guide, Inquiry }
import ./rules/grid { Square }
import ./rules/levels { levels }

const positions_a_frame = 40
const time_a_frame = 25ms
const time_to_search = 10s

pub var square: Square? = none

task forget {
  restart on game.stage, game.play, game.known_way, draft.is_open

  ask.stop()
  @square = none
  game.forget_hint()
}

pub action ask() {
  skip if running

  if game.is_won { return }
  (guide, play) = (guide_to_stage(), game.play)

  // Only a hint that needs a search has to wait, and to say that it's looking.
  advice = guide.next_step(play) else await search(Inquiry(guide, play))
  if advice is :dry(next, _) { @square = next }
  game.tell(notices.about_advice(advice, marked: @square))
}

fn guide_to_stage() -> Guide {
  if game.stage is :level(index) { return :level(levels[index]) }
  if game.known_way is some(known) { :known_way(known) } else { :no_guide }
}

fn search(take inquiry: Inquiry) -> Advice {
  deadline = Clock.monotonic() + time_to_search
  game.tell(notices.searching)
  loop {
    _ = await Window.next_frame()
    if look_further(edit inquiry, deadline) is some(advice) { return advice }
  }
}

// One frame's share of a search.
fn look_further(edit inquiry: Inquiry, deadline: MonotonicTime) -> Advice? {
  if inquiry.guide is :level(_) { return inquiry.run(positions_a_frame) }

  // A drawn oasis may have far more shore than a level, so its search goes by the clock too. It
  // looks at one position however late it is, so the first week is always ruled out.
  began = Clock.monotonic()
  for _ in 0..positions_a_frame {
    if inquiry.run(1) is some(advice) { return advice }
    if Clock.monotonic() - began > time_a_frame { break }
  }

  if Clock.monotonic() < deadline { none } else { inquiry.so_far() }
}
