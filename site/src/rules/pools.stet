// Which squares make up a pool, and who quarrels over one.
import ./animals { Animal, Species, are_rivals }
import ./distances { measure }
import ./grid { Square, shares_edge, square_count }
import ./oasis { Oasis }
import ./reach { Journey }
import ./terrain { Terrain, squares_where }

part proofs/pools

pub fn swim_from(terrain: Terrain, water: Square) -> Journey {
  Journey { terrain, travel: :swim, starts: [water] }
}

// Both squares are water, and water leads from one to the other through shared edges.
pub spec fn are_joined(terrain: Terrain, a: Square, b: Square) -> Bool {
  terrain[a].is_water and swim_from(terrain, a).ever_reaches(b)
}

// The water that's joined to this square through shared edges, in reading order.
pub fn pool_at(terrain: Terrain, water: Square) -> List<Square> {
  claim every square: Square {
    result.has(square) == swim_from(terrain, water).ever_reaches(square)
  }

  claim if terrain[water].is_water { result.has(water) and is_pool(terrain, result) }

  distances = measure(swim_from(terrain, water))
  prove every a: Square, b: Square {
    if are_joined(terrain, water, a) {
      terrain[a].is_water and are_joined(terrain, water, b) == are_joined(terrain, a, b)
    }
  } by {
    joined_alike(terrain, water, a, b)
  }

  squares_where(square => distances[square] is not none)
}

// A pool is the same from whichever of its squares it's measured.
spec fn is_pool(terrain: Terrain, pool: [Square]) -> Bool {
  not pool.is_empty() and every a: Square, b: Square {
    if pool.has(a) {
      terrain[a].is_water and pool.has(b) == are_joined(terrain, a, b)
    }
  }
}

pub fn all_pools(terrain: Terrain) -> List<List<Square>> {
  claim every pool in result { is_pool(terrain, pool) }
  claim every square: Square {
    result.count(pool => pool.has(square)) == if terrain[square].is_water { 1 } else { 0 }
  }

  var pools = List<List<Square>>()
  for square in 0..square_count {
    invariant every pool in pools { is_pool(terrain, pool) }
    invariant every other: Square {
      pools.count(pool => pool.has(other)) <= 1
        and if other < square and terrain[other].is_water { pools.any(pool => pool.has(other)) }
    }

    if terrain[square].is_water and not pools.any(pool => pool.has(square)) {
      pools.push(pool_at(terrain, square))
    }
  }

  pools
}

// Whether two squares that were in one pool are now in two.
pub fn has_split(before: Terrain, after: Terrain) -> Bool {
  claim result == any a: Square, b: Square {
    are_joined(before, a, b)
      and after[a].is_water
      and after[b].is_water
      and not are_joined(after, a, b)
  }

  for pool in all_pools(before) {
    left = pool.filter(square => after[square].is_water)
    part = pool_at(after, left.first() else continue)
    if not left.all(square => part.has(square)) { return true }
  }

  false
}

// Whether there was a pool of which no water is left.
pub fn has_lost_pool(before: Terrain, after: Terrain) -> Bool {
  claim result == any a: Square {
    before[a].is_water and every b: Square { not (are_joined(before, a, b) and after[b].is_water) }
  }

  all_pools(before).any(pool => not pool.any(square => after[square].is_water))
}

spec fn is_quarrel(terrain: Terrain, animal: Animal, other: Animal) -> Bool {
  are_rivals(animal.species, other.species)
    and animal.drinks_at() is some(water)
    and other.drinks_at() is some(other_water)
    and swim_from(terrain, water).ever_reaches(other_water)
}

// The rivals that drink from this animal's pool.
pub fn rivals_near(oasis: Oasis, animal: Animal) -> List<Animal> {
  claim every other: Animal {
    result.has(other) == (oasis.animals.has(other) and is_quarrel(oasis.terrain, animal, other))
  }

  rivals = oasis.animals.filter(other => are_rivals(animal.species, other.species))
  if rivals.is_empty() { return [] }
  water = animal.drinks_at() else return []
  pool = pool_at(oasis.terrain, water)
  rivals.filter(other => other.drinks_at() is some(square) and pool.has(square))
}

// The game is won when no two rivals drink from the same pool.
pub spec fn is_at_peace(oasis: Oasis) -> Bool {
  opaque

  every animal in oasis.animals {
    every other in oasis.animals { not is_quarrel(oasis.terrain, animal, other) }
  }
}

pub fn is_peaceful(oasis: Oasis) -> Bool {
  claim result == is_at_peace(oasis)

  oasis.animals.all(animal => rivals_near(oasis, animal).is_empty())
}

// Rivals still quarrel, and no square can dry.
pub fn is_stuck(oasis: Oasis) -> Bool {
  claim result
    == (not is_at_peace(oasis) and every square: Square { oasis.dry(square) is :refused(_) })

  for square in 0..square_count {
    if oasis.dry(square) is :dried(_) { return false }
  }

  not is_peaceful(oasis)
}

// Whether these two species share a pool anywhere, and mind.
pub fn are_quarreling(oasis: Oasis, a: Species, b: Species) -> Bool {
  claim result == any animal in oasis.animals {
    any other in oasis.animals {
      animal.species == a and other.species == b and is_quarrel(oasis.terrain, animal, other)
    }
  }

  oasis.animals.any(
    animal => animal.species == a and rivals_near(oasis, animal).any(other => other.species == b)
  )
}

// The squares of the pools where somebody drinks, and nobody quarrels.
pub fn calm_water(oasis: Oasis) -> List<Square> {
  claim every square: Square { result.has(square) == is_calm(oasis, square) }

  var calm = List<Square>()
  pools = all_pools(oasis.terrain)
  for index, pool in pools {
    invariant every square: Square {
      calm.has(square) == (is_calm(oasis, square) and pools[..index].any(it => it.has(square)))
    }

    if is_calm_pool(oasis, pool) { calm.extend(pool) }
  }

  calm
}

fn is_calm_pool(oasis: Oasis, pool: [Square]) -> Bool {
  proved require is_pool(oasis.terrain, pool)
  claim every square in pool { result == is_calm(oasis, square) }

  drinkers = oasis.animals.filter(animal => animal.drinks_at() is some(water) and pool.has(water))
  prove every square in pool {
    every animal in oasis.animals {
      drinkers.has(animal) == drinks_from(oasis.terrain, animal, square)
    }
  }

  prove every animal in drinkers {
    every other in oasis.animals {
      is_quarrel(oasis.terrain, animal, other)
        == (are_rivals(animal.species, other.species) and drinkers.has(other))
    }
  }

  for animal in drinkers {
    if rivals_near(oasis, animal).first() is some(rival) {
      prove drinkers.has(rival) and are_rivals(animal.species, rival.species)
      return false
    }
  }

  not drinkers.is_empty()
}

pub spec fn is_calm(oasis: Oasis, square: Square) -> Bool {
  (any animal in oasis.animals { drinks_from(oasis.terrain, animal, square) })
    and every animal in oasis.animals {
      every other in oasis.animals {
        not (are_rivals(animal.species, other.species)
          and drinks_from(oasis.terrain, animal, square)
          and drinks_from(oasis.terrain, other, square))
      }
    }
}

// The animal drinks from the pool that this square is in.
spec fn drinks_from(terrain: Terrain, animal: Animal, square: Square) -> Bool {
  animal.drinks_at() is some(water) and are_joined(terrain, square, water)
}
