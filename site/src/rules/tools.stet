// What each of the maker's tools does to a square.
import ./animals { Species }
import ./grid { Direction, Square, next_to }
import ./plan { Plan, Tile }

pub type Tool = sand | rock | palm | shallow | deep | fish | animal(Species) | turn | remove

pub type Objection =
  | needs_water
  | needs_sand
  | too_many_fish
  | too_many_animals
  | nobody_to_turn
  | nothing_to_remove

pub fn use_tool(plan: Plan, tool: Tool, square: Square) -> Plan fails Objection {
  spec before = plan.tiles[square]
  claim if succeeds {
    is_work_of(tool, before, result.tiles[square])
      and every other: Square { other == square or result.tiles[other] == plan.tiles[other] }
  }

  claim fails == match tool {
    :fish => not before.ground().is_water
      or (not before.has_fish() and plan.tiles.count(tile => tile.has_fish()) == 12)
    :animal(_) => before.ground() != :sand
      or (not before.has_animal() and plan.tiles.count(tile => tile.has_animal()) == 12)
    :turn => not before.has_animal()
    :remove => not before.has_fish() and not before.has_animal()
    else => false
  }

  var tiles = plan.tiles
  tiles[square] = new_tile(plan, tool, square)
  Plan.of(tiles)
    else fail if tool == :fish { Objection.too_many_fish } else { Objection.too_many_animals }
}

fn new_tile(plan: Plan, tool: Tool, square: Square) -> Tile fails Objection {
  tile = plan.tiles[square]
  match (tool, tile) {
    (:sand, :animal(_, _)) => tile
    (:sand, _) => :sand
    (:rock, _) => :rock
    (:palm, _) => :palm
    (:shallow | :deep, _) => :water(tool == :deep, tile.has_fish())
    (:fish, :water(is_deep, _)) => :water(is_deep, true)
    (:fish, _) => fail :needs_water
    (:animal(species), :sand) => :animal(species, toward_water(plan, square) else :south)
    (:animal(species), :animal(_, facing)) => :animal(species, facing)
    (:animal(_), _) => fail :needs_sand
    (:turn, :animal(species, facing)) => :animal(species, facing.left().opposite())
    (:turn, _) => fail :nobody_to_turn
    (:remove, :animal(_, _)) => :sand
    (:remove, :water(is_deep, true)) => :water(is_deep, false)
    (:remove, _) => fail :nothing_to_remove
  }
}

fn toward_water(plan: Plan, square: Square) -> Direction? {
  Direction.all.first_where(
    direction => next_to(square, direction) is some(next) and plan.tiles[next] is :water(_, _)
  )
}

// New ground keeps a fish or an animal just if it still suits it. No other tool changes the ground.
spec fn is_work_of(tool: Tool, before: Tile, after: Tile) -> Bool {
  match tool {
    :sand => after == if before.has_animal() { before } else { Tile.sand }
    :rock => after == :rock
    :palm => after == :palm
    :shallow => after.ground() == :shallow and after.has_fish() == before.has_fish()
    :deep => after.ground() == :deep and after.has_fish() == before.has_fish()
    :fish => after.ground() == before.ground() and after.has_fish()
    :animal(species) => after is :animal(placed, _) and placed == species
    :turn => after is :animal(species, facing) and before == :animal(species, facing.left())
    :remove => after.ground() == before.ground() and not after.has_fish() and not after.has_animal()
  }
}
