// Works out a hint, a little in each frame, and keeps it until the oasis changes.
import ./draft
import ./game
import ./notices { Notice }
import ./rules/advice { Advice, Inquiry, OwnInquiry, foresight }
import ./rules/grid { Square, name_of }
import ./rules/levels { levels }

const positions_a_frame = 40
const time_a_frame = 25ms
const time_to_search = 10s

pub var square: Square? = none

task forget {
  restart on game.stage, game.play, game.known_way, draft.is_open

  ask.stop()
  @square = none
  game.forget_hint()
}

pub action ask() {
  skip if running

  if game.is_won { return }
  advice = match game.stage {
    :level(index) => await advise_on_level(Inquiry(levels[index], game.play))
    :own(_) | :trial(_, _) => await advise_on_own(OwnInquiry(game.known_way, game.play))
  }

  if advice is :dry(next, _) { @square = next }
  game.tell(Notice { text: wording(advice), tone: :hint, subject: @square })
}

fn advise_on_level(take inquiry: Inquiry) -> Advice {
  inquiry.run(0) else await search(() => inquiry.run(positions_a_frame))
}

fn advise_on_own(take inquiry: OwnInquiry) -> Advice {
  deadline = Clock.monotonic() + time_to_search
  inquiry.run(0) else await search(() => run_briefly(edit inquiry, deadline))
}

// A drawn oasis may have far more shore than a level, so its search goes by the clock too. It
// looks at one position however late it is, so the first week is always ruled out before it stops.
fn run_briefly(edit inquiry: OwnInquiry, deadline: MonotonicTime) -> Advice? {
  began = Clock.monotonic()
  for _ in 0..positions_a_frame {
    if inquiry.run(1) is some(advice) { return advice }
    if Clock.monotonic() - began > time_a_frame { break }
  }

  if Clock.monotonic() < deadline { none } else { inquiry.so_far() }
}

fn search(look_further: fn() -> Advice?) -> Advice {
  game.tell(Notice { text: "Looking for a way…", tone: :hint })
  loop {
    _ = await Window.next_frame()
    if look_further() is some(advice) { return advice }
  }
}

fn wording(advice: Advice) -> Text {
  match advice {
    :dry(next, 1) => "Dry {name_of(next)}, and there will be peace."
    :dry(next, weeks) => "Dry {name_of(next)}. Peace is {weeks} weeks away."
    :no_way(weeks, none) => no_way_within(weeks)
    :no_way(weeks, some(week)) =>
      "{no_way_within(weeks)} The known way parts from yours in week {week}."
    :go_back(week) => {
      remedy = if week == 0 { "Start over" } else { "Undo to week {week}" }
      "{no_way_within(foresight)} {remedy}, and ask again."
    }
  }
}

fn no_way_within(weeks: Int) -> Text {
  no_way = "There's no way to peace within {weeks.with_noun("week", "weeks")} from here."
  if weeks < foresight { "{no_way} Looking further would take too long." } else { no_way }
}
