// Works out a hint, a little in each frame, and keeps it until the oasis changes.
import ./draft
import ./game
import ./notices { Notice }
import ./rules/advice { Advice, Inquiry, foresight }
import ./rules/grid { Square, name_of }

const positions_a_frame = 40

pub var square: Square? = none

task forget {
  restart on game.play, draft.is_open

  ask.stop()
  @square = none
  game.forget_hint()
}

pub action ask() {
  skip if running

  if game.is_won { return }
  var inquiry = Inquiry(game.level, game.play)
  advice = inquiry.run(0) else await search(inquiry)
  if advice is :dry(next, _) { @square = next }
  game.tell(Notice { text: wording(advice), tone: :hint, subject: @square })
}

fn search(take inquiry: Inquiry) -> Advice {
  game.tell(Notice { text: "Looking for a way…", tone: :hint })
  loop {
    _ = await Window.next_frame()
    if inquiry.run(positions_a_frame) is some(advice) { return advice }
  }
}

fn wording(advice: Advice) -> Text {
  no_way = "There's no way to peace within {foresight} weeks from here."
  match advice {
    :dry(next, 1) => "Dry {name_of(next)}, and there will be peace."
    :dry(next, weeks) => "Dry {name_of(next)}. Peace is {weeks} weeks away."
    :no_way(none) => no_way
    :no_way(some(week)) => "{no_way} The known way parts from yours in week {week}."
    :go_back(week) => {
      remedy = if week == 0 { "Start over" } else { "Undo to week {week}" }
      "{no_way} {remedy}, and ask again."
    }
  }
}
