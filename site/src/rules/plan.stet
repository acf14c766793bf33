// An oasis as its maker draws it, which needn't be fit to play. Two oases are the same just when
// their plans are equal.
import json { Json }
import ./animals { Animal, Species }
import ./grid { Direction, Square, next_to, square_count }
import ./oasis { Oasis }
import ./terrain { Ground, Terrain, squares_where }

// All that a square can be. So a fish is always on water, an animal is on sand, and each is alone.
pub type Tile =
  | sand
  | rock
  | palm
  | water(is_deep: Bool, has_fish: Bool)
  | animal(species: Species, facing: Direction)

pub Tile is Json

pub fn Tile.ground(self) -> Ground {
  match self {
    :sand | :animal(_, _) => :sand
    :rock => :rock
    :palm => :palm
    :water(is_deep, _) => if is_deep { :deep } else { :shallow }
  }
}

pub fn Tile.has_fish(self) -> Bool { self is :water(_, true) }

pub fn Tile.has_animal(self) -> Bool { self is :animal(_, _) }

pub fn Tile.animal_on(self, square: Square) -> Animal? {
  :animal(species, facing) = self else return none
  Animal { species, square, facing }
}

pub const most_of_each = 12

pub type Tiles = [Tile; square_count]

pub type Plan { pub readonly tiles: Tiles }
  claim @tiles.count(tile => tile.has_fish()) <= 12
  claim @tiles.count(tile => tile.has_animal()) <= 12

pub Plan is Json

pub fn Plan.new() -> Plan { Plan { tiles: [Tile.sand; square_count] } }

// Returns none if there are too many fish or animals.
pub fn Plan.of(tiles: Tiles) -> Plan? {
  claim (result is not none)
    == (tiles.count(tile => tile.has_fish()) <= 12 and tiles.count(tile => tile.has_animal()) <= 12)
  claim if result is some(plan) { plan.tiles == tiles }

  if tiles.count(tile => tile.has_fish()) > most_of_each { return none }
  if tiles.count(tile => tile.has_animal()) > most_of_each { return none }
  Plan { tiles }
}

// The plan of a level's start.
pub fn Plan.copied_from(start: Oasis) -> Plan {
  var tiles = [Tile.sand; square_count]
  for square, ground in start.terrain {
    tiles[square] = match ground {
      :sand => :sand
      :rock => :rock
      :palm => :palm
      :shallow | :deep => :water(ground == :deep, start.fish.has(square))
      :mud => panic("nothing has dried at the start")
    }
  }

  for animal in start.animals {
    tiles[animal.square] = :animal(animal.species, animal.facing)
  }

  Plan.of(tiles) else panic("no level is that crowded")
}

pub fn Plan.terrain(self) -> Terrain {
  claim every square: Square { result[square] == @tiles[square].ground() }

  var terrain = [Ground.sand; square_count]
  for square, tile in @tiles { terrain[square] = tile.ground() }
  terrain
}

// They're listed by rows, which is the order that those of one size choose in.
pub fn Plan.animals(self) -> List<Animal> {
  claim every animal: Animal {
    result.has(animal) == (@tiles[animal.square] == :animal(animal.species, animal.facing))
  }

  claim every later in 0..result.size {
    every earlier in 0..later { result[earlier].square < result[later].square }
  }

  var animals = List<Animal>()
  for square, tile in @tiles {
    if tile.animal_on(square) is some(animal) { animals.push(animal) }
  }

  animals
}

pub fn Plan.fish(self) -> List<Square> {
  claim every square: Square { result.has(square) == @tiles[square].has_fish() }

  squares_where(square => @tiles[square].has_fish())
}
