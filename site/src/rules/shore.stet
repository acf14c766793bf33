// How the animals share out the shore after a square has dried.
import ./animals { Animal, Species }
import ./distances { measure }
import ./grid { Direction, Square, column_of, row_of, square_count }
import ./reach { Journey }
import ./terrain { Terrain }

// Gives each animal a place, in the order of the list. It stops at the first that can't find one,
// so a shorter list means that someone would go thirsty.
pub fn settle(terrain: Terrain, animals: [Animal]) -> List<Animal> {
  claim result.size <= animals.size and chose_in_turn(terrain, animals, result)
  claim if result.size < animals.size {
    has_nowhere(terrain, animals[result.size], taken_squares(animals, result))
  }

  var settled = List<Animal>()
  for animal in animals {
    moved = nearest_place(terrain, animal, taken_squares(animals, settled)) else break
    settled.push(moved)
  }

  settled
}

pub spec fn chose_in_turn(terrain: Terrain, before: [Animal], after: [Animal]) -> Bool {
  every turn in 0..after.size {
    is_nearest(terrain, before[turn], after[turn], taken_squares(before, after[..turn]))
  }
}

// The squares that the next animal to choose can't have: those that have been chosen, and those
// where an animal as large as itself is still standing. It may push a smaller one aside.
pub fn taken_squares(animals: [Animal], settled: [Animal]) -> List<Square> {
  require settled.size < animals.size
  claim every square: Square {
    result.has(square)
      == ((any other in settled { other.square == square })
        or any later in settled.size + 1..animals.size {
          animals[later].square == square and animals[later].size() >= animals[settled.size].size()
        })
  }

  size = animals[settled.size].size()
  equals = animals[settled.size + 1..].filter(other => other.size() >= size)
  settled.map(other => other.square) + equals.map(other => other.square)
}

pub fn walk_of(terrain: Terrain, animal: Animal) -> Journey {
  Journey { terrain, travel: :walk, starts: [animal.square] }
}

// The animal in the nearest free place that it can walk to, which is its own if it still has that.
fn nearest_place(terrain: Terrain, animal: Animal, taken: [Square]) -> Animal? {
  claim match result {
    some(moved) => is_nearest(terrain, animal, moved, taken)
    none => has_nowhere(terrain, animal, taken)
  }

  if is_free(terrain, animal, taken) { return animal }
  distances = measure(walk_of(terrain, animal))
  places =
    free_places(terrain, animal.species, taken).filter(place => distances[place.square] is not none)
  nearest = places.min_by(place => (distances[place.square] else never, preference(animal, place)))
  prove every other: Animal {
    if is_free(terrain, other, taken) and distances[other.square] is not none {
      places.has(Animal { ..other, species: animal.species })
    }
  }

  nearest
}

fn free_places(terrain: Terrain, species: Species, taken: [Square]) -> List<Animal> {
  claim every place: Animal {
    result.has(place) == (place.species == species and is_free(terrain, place, taken))
  }

  var places = List<Animal>()
  for square in 0..square_count {
    invariant every place: Animal {
      places.has(place)
        == (place.square < square and place.species == species and is_free(terrain, place, taken))
    }

    for facing in Direction.all {
      animal = Animal { species, square, facing }
      if is_free(terrain, animal, taken) { places.push(animal) }
    }
  }

  places
}

pub fn is_free(terrain: Terrain, animal: Animal, taken: [Square]) -> Bool {
  animal.can_drink(terrain) and not taken.has(animal.square)
}

// Settles a tie between places, lowest first. An animal goes as far to its left as it can, which
// takes it clockwise round a pool, and then as far ahead. There it turns as little as it can.
fn preference(animal: Animal, moved: Animal) -> (Int, Int, Int) {
  turn = if moved.facing == animal.facing {
    0
  } else if moved.facing == animal.facing.left() {
    1
  } else if moved.facing == animal.facing.opposite() {
    3
  } else {
    2
  }

  (
    -progress(animal.square, moved.square, animal.facing.left()),
    -progress(animal.square, moved.square, animal.facing),
    turn,
  )
}

fn progress(from: Square, to: Square, direction: Direction) -> Int {
  (column_of(to) - column_of(from)) * direction.across
    + (row_of(to) - row_of(from)) * direction.down
}

// `moved` is a free place that the animal can walk to, and no other takes fewer steps. Any that
// would win a tie with it takes more.
pub spec fn is_nearest(terrain: Terrain, animal: Animal, moved: Animal, taken: [Square]) -> Bool {
  walk = walk_of(terrain, animal)
  moved.species == animal.species
    and is_free(terrain, moved, taken)
    and (if is_free(terrain, animal, taken) { moved == animal })
    and walk.ever_reaches(moved.square)
    and every other: Animal, steps: Int {
      if is_free(terrain, other, taken) and walk.reaches(other.square, steps) {
        walk.reaches(moved.square, steps)
          and (if wins_tie(animal, other, moved) { walk.reaches(moved.square, steps - 1) })
      }
    }
}

// This is the rule that `preference` has to follow, so it's spelled out without the code's helpers.
spec fn wins_tie(animal: Animal, place: Animal, other: Animal) -> Bool {
  east = column_of(place.square) - column_of(other.square)
  south = row_of(place.square) - row_of(other.square)
  (further_left, further_ahead) = match animal.facing {
    :north => (-east, -south)
    :east => (-south, east)
    :south => (east, south)
    :west => (south, -east)
  }

  if further_left != 0 { return further_left > 0 }
  if further_ahead != 0 { return further_ahead > 0 }
  turn_rank(animal.facing, place.facing) < turn_rank(animal.facing, other.facing)
}

// No turn comes first, and then one to the left, one to the right, and an about-turn.
spec fn turn_rank(from: Direction, to: Direction) -> Int {
  match (from, to) {
    (:north, :west) | (:west, :south) | (:south, :east) | (:east, :north) => 1
    (:north, :east) | (:east, :south) | (:south, :west) | (:west, :north) => 2
    else => if from == to { 0 } else { 3 }
  }
}

pub spec fn has_nowhere(terrain: Terrain, animal: Animal, taken: [Square]) -> Bool {
  every other: Animal {
    if is_free(terrain, other, taken) { not walk_of(terrain, animal).ever_reaches(other.square) }
  }
}
