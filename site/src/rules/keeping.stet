// Which games are kept for later, and how one comes back. Only its moves are kept, as in "I5 F4".
import ./design { Design }
import ./grid { Square, name_of, squares_named }
import ./levels { levels }
import ./oasis { Oasis }
import ./packing { board_id, ids_differ }
import ./play { Play }
import ./pools { is_at_peace, is_peaceful }
import ./stage { Stage }
import ./ways { leads_to }

// What a game is kept under. A try isn't kept.
pub fn game_key(stage: Stage) -> Text? {
  claim if stage is :level(index) { result == some("game/{levels[index].name}") }
  claim (result is none) == (stage is :draft_try(_) | :mirror_try(_))

  match stage {
    :level(index) => "game/{levels[index].name}"
    :own(design) => "own-game/{board_id(design.plan)}"
    :draft_try(_) | :mirror_try(_) => none
  }
}

// One of the player's own shares its key with no other oasis, whatever their names.
pub proof fn games_stay_apart(design: Design, other: Stage) {
  claim (game_key(:own(design)) == game_key(other))
    == (other is :own(it) and it.plan == design.plan)

  if other is :own(it) { ids_differ(design.plan, it.plan) }
}

// A game at its start isn't kept, and nor is one that's won.
pub fn text_to_keep(play: Play) -> Text? {
  claim (result is none) == (play.dried.is_empty() or is_at_peace(play.oasis))

  if play.weeks() == 0 or is_peaceful(play.oasis) { return none }
  play.dried.map(name_of).join(" ")
}

// The game that a kept text stands for, or none if it has to be dropped.
pub fn bring_back(start: Oasis, text: Str) -> Play? {
  claim (result is not none)
    == (squares_named(text) is some(moves) and is_half_played(start, moves))
  claim if result is some(play) {
    play.start == start
      and squares_named(text) == some(play.dried)
      and leads_to(start, play.dried, play.oasis)
      and not is_at_peace(play.oasis)
  }

  play = try Play.after(start, try squares_named(text))
  if play.weeks() == 0 or is_peaceful(play.oasis) or play.has_passed_peace() { return none }
  play
}

// There's at least one move, they can all be played, and no week on the way is at peace.
spec fn is_half_played(start: Oasis, moves: [Square]) -> Bool {
  not moves.is_empty()
    and (any end: Oasis { leads_to(start, moves, end) })
    and every week in 0..=moves.size {
      every then: Oasis {
        if leads_to(start, moves[..week], then) { not is_at_peace(then) }
      }
    }
}
