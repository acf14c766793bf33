// The mirror image of an oasis, from left to right.
import unicode
import ./challenge { Challenge }
import ./design { Design }
import ./grid { Square, column_of, columns, row_of, square_count }
import ./oasis { Oasis }
import ./plan { Plan, Tile }
import ./play { Play }
import ./pools { is_at_peace, is_peaceful }
import ./ways { is_way, leads_through, leads_to, leads_to_one, quarrels_until_last }

// With " (flipped)" after it, that much of a name is as long as a name can be.
const kept_of_name = 20

fn flip_square(square: Square) -> Square {
  claim are_opposite(square, result)

  row_of(square) * columns + (columns - 1 - column_of(square))
}

fn flip_tile(tile: Tile) -> Tile {
  match tile {
    :animal(species, :east) => :animal(species, :west)
    :animal(species, :west) => :animal(species, :east)
    else => tile
  }
}

fn flip_plan(plan: Plan) -> Plan {
  claim is_mirror_image(plan, result)

  var tiles = [Tile.sand; square_count]
  for square in 0..square_count { tiles[square] = flip_tile(plan.tiles[flip_square(square)]) }
  Plan.of(tiles) else panic("a mirror image has as many fish and animals")
}

// Spaces are what `unicode.trim` takes off a typed name, but here they go only from the end.
fn flip_name(name: Str) -> Text {
  var count = kept_of_name
  for index, char in reverse name.first_chars(kept_of_name).char_list() {
    if not unicode.trim("{char}").is_empty() { break }
    count = index
  }

  "{name.first_chars(count)} (flipped)"
}

pub fn flip_design(design: Design) -> Design {
  claim is_mirror_image(design.plan, result.plan)

  Design.of(flip_name(design.name), flip_plan(design.plan)) catch _ {
    panic("a mirror image is as fit to play")
  }
}

// The rules settle ties by left and right, so the flipped way may go differently. It ends early if
// it brings peace early, and this returns none if it doesn't win.
pub fn flip_challenge(challenge: Challenge) -> Challenge? {
  spec way = challenge.way.map(flip_square)
  claim if result is some(flipped) {
    flipped.design == flip_design(challenge.design) and way.starts_with(flipped.way)
  }

  // It gives up only if no week of the flipped way brings peace.
  claim if result is none {
    every weeks in 0..=way.size {
      not is_way(flip_design(challenge.design).start, way[..weeks])
    }
  }

  mirror = flip_design(challenge.design)
  var play = Play(mirror.start)
  for week, square in challenge.way {
    invariant play.start == mirror.start and play.dried == way[..week]
    invariant every weeks in 0..=week {
      every then: Oasis {
        if leads_to(mirror.start, way[..weeks], then) { not is_at_peace(then) }
      }
    }

    proof leads_to_one(mirror.start, play.dried, play.oasis)

    // If this move is refused, no longer run of the way can be played either.
    prove every weeks in week + 1..=way.size {
      every end: Oasis {
        if leads_to(mirror.start, way[..weeks], end) { play.oasis.dry(way[week]) is :dried(_) }
      }
    }

    if play.dry(flip_square(square)) is not none { return none }
    proof leads_to_one(mirror.start, play.dried, play.oasis)
    if is_peaceful(play.oasis) { break }
  }

  Challenge.of(mirror, play.dried)
}

// Column A is opposite K, B is opposite J, and so on.
spec fn are_opposite(a: Square, b: Square) -> Bool {
  row_of(a) == row_of(b) and column_of(a) + column_of(b) == 10
}

spec fn is_mirror_image(plan: Plan, mirror: Plan) -> Bool {
  every a: Square, b: Square {
    if are_opposite(a, b) {
      match (plan.tiles[a], mirror.tiles[b]) {
        (:animal(species, facing), :animal(twin, turned)) =>
          twin == species and turned.across == -facing.across and turned.down == facing.down
        (tile, other) => other == tile
      }
    }
  }
}

// So flipping twice gives the first board again.
pub proof fn flips_back(first: Plan, mirror: Plan, again: Plan) {
  require is_mirror_image(first, mirror) and is_mirror_image(mirror, again)
  claim again == first

  prove every square: Square { again.tiles[square] == first.tiles[square] } by {
    prove are_opposite(square, flip_square(square)) and are_opposite(flip_square(square), square)
  }
}
