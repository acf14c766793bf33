// The animals that come to drink, and which of them quarrel.
import ./grid { Direction, Square, next_to }
import ./terrain { Terrain }

// An animal's size is its weight. The letter stands for it on a level's map.
pub table Species | kilograms: Int | letter: Char {
  elephant        | 5000           | 'E'
  rhino           | 2000           | 'R'
  giraffe         | 1000           | 'G'
  zebra           | 350            | 'Z'
  lion            | 190            | 'L'
  warthog         | 90             | 'W'
  hyena           | 60             | 'H'
  gazelle         | 25             | 'A'
}

// The pairs of species that quarrel if they drink from the same pool.
pub const feuds: List<(Species, Species)> = [
  (:elephant, :rhino),
  (:zebra, :lion),
  (:lion, :hyena),
  (:lion, :gazelle),
  (:hyena, :gazelle),
]

pub fn are_rivals(a: Species, b: Species) -> Bool {
  claim result
    == (a != b
      and ((a is :elephant | :rhino and b is :elephant | :rhino)
        or (a is :zebra | :lion and b is :zebra | :lion)
        or (a is :lion | :hyena | :gazelle and b is :lion | :hyena | :gazelle)))

  feuds.has((a, b)) or feuds.has((b, a))
}

// An animal stands on one square, and drinks from the square that it faces.
pub data Animal { species: Species, square: Square, facing: Direction }

pub fn Animal.size(self) -> Int { @species.kilograms }

pub fn Animal.drinks_at(self) -> Square? { next_to(@square, @facing) }

pub fn Animal.can_drink(self, terrain: Terrain) -> Bool {
  terrain[@square].is_land and @drinks_at() is some(water) and terrain[water].is_water
}
