// The mirror image of an oasis, from left to right.
import unicode
import ./challenge { Challenge }
import ./design { Design }
import ./grid { Square, column_of, columns, row_of, square_count }
import ./plan { Plan, Tile }
import ./play { Play }
import ./pools { is_peaceful }

// With " (flipped)" after it, that much of a name is as long as a name can be.
const kept_of_name = 20

fn flip_square(square: Square) -> Square {
  row_of(square) * columns + (columns - 1 - column_of(square))
}

fn flip_tile(tile: Tile) -> Tile {
  match tile {
    :animal(species, :east) => :animal(species, :west)
    :animal(species, :west) => :animal(species, :east)
    else => tile
  }
}

fn flip_plan(plan: Plan) -> Plan {
  var tiles = [Tile.sand; square_count]
  for square in 0..square_count { tiles[square] = flip_tile(plan.tiles[flip_square(square)]) }
  Plan.of(tiles) else panic("a mirror image has as many fish and animals")
}

// Spaces are what `unicode.trim` takes off a typed name, but here they go only from the end.
fn flip_name(name: Str) -> Text {
  var count = kept_of_name
  for index, char in reverse name.first_chars(kept_of_name).char_list() {
    if not unicode.trim("{char}").is_empty() { break }
    count = index
  }

  "{name.first_chars(count)} (flipped)"
}

pub fn flip_design(design: Design) -> Design {
  Design.of(flip_name(design.name), flip_plan(design.plan)) catch _ {
    panic("a mirror image is as fit to play")
  }
}

// The rules settle ties by left and right, so the flipped way may go differently. It ends early if
// it brings peace early, and this returns none if it doesn't win.
pub fn flip_challenge(challenge: Challenge) -> Challenge? {
  mirror = flip_design(challenge.design)
  var play = Play(mirror.start)
  for square in challenge.way {
    if play.dry(flip_square(square)) is not none { return none }
    if is_peaceful(play.oasis) { break }
  }

  Challenge.of(mirror, play.dried)
}
