// Which squares make up a pool, and who quarrels over one.
import ./animals { Animal, Species, are_rivals }
import ./distances { measure }
import ./grid { Square, square_count }
import ./oasis { Oasis }
import ./reach { Journey }
import ./terrain { Terrain, squares_where }

pub fn swim_from(terrain: Terrain, water: Square) -> Journey {
  Journey { terrain, travel: :swim, starts: [water] }
}

// The water that's joined to this square through shared edges, in reading order.
pub fn pool_at(terrain: Terrain, water: Square) -> List<Square> {
  claim every square: Square {
    result.has(square) == swim_from(terrain, water).ever_reaches(square)
  }

  distances = measure(swim_from(terrain, water))
  squares_where(square => distances[square] is not none)
}

pub fn all_pools(terrain: Terrain) -> List<List<Square>> {
  var pools = List<List<Square>>()
  for square in 0..square_count {
    if terrain[square].is_water and not pools.any(pool => pool.has(square)) {
      pools.push(pool_at(terrain, square))
    }
  }

  pools
}

spec fn is_quarrel(terrain: Terrain, animal: Animal, other: Animal) -> Bool {
  are_rivals(animal.species, other.species)
    and animal.drinks_at() is some(water)
    and other.drinks_at() is some(other_water)
    and swim_from(terrain, water).ever_reaches(other_water)
}

// The rivals that drink from this animal's pool.
pub fn rivals_near(oasis: Oasis, animal: Animal) -> List<Animal> {
  claim every other: Animal {
    result.has(other) == (oasis.animals.has(other) and is_quarrel(oasis.terrain, animal, other))
  }

  rivals = oasis.animals.filter(other => are_rivals(animal.species, other.species))
  if rivals.is_empty() { return [] }
  water = animal.drinks_at() else return []
  pool = pool_at(oasis.terrain, water)
  rivals.filter(other => other.drinks_at() is some(square) and pool.has(square))
}

// The game is won when no two rivals drink from the same pool.
pub fn is_peaceful(oasis: Oasis) -> Bool {
  claim result == every animal in oasis.animals {
    every other in oasis.animals { not is_quarrel(oasis.terrain, animal, other) }
  }

  oasis.animals.all(animal => rivals_near(oasis, animal).is_empty())
}

// Whether these two species share a pool anywhere, and mind.
pub fn are_quarreling(oasis: Oasis, a: Species, b: Species) -> Bool {
  claim result == any animal in oasis.animals {
    any other in oasis.animals {
      animal.species == a and other.species == b and is_quarrel(oasis.terrain, animal, other)
    }
  }

  oasis.animals.any(
    animal => animal.species == a and rivals_near(oasis, animal).any(other => other.species == b)
  )
}

// The squares of the pools where somebody drinks, and nobody quarrels.
pub fn calm_water(oasis: Oasis) -> List<Square> {
  var calm = List<Square>()
  for pool in all_pools(oasis.terrain) {
    drinkers = oasis.animals.filter(animal => animal.drinks_at() is some(water) and pool.has(water))
    if not drinkers.is_empty() and drinkers.all(animal => rivals_near(oasis, animal).is_empty()) {
      calm.extend(pool)
    }
  }

  calm
}
