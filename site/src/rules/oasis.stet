// The oasis as it stands in one week, and the move that takes it to the next.
import ./animals { Animal }
import ./distances { measure }
import ./fish { has_retreated, is_stranded, retreat, swim_of }
import ./grid { Square }
import ./shore { chose_in_turn, has_nowhere, settle, taken_squares }
import ./terrain { Terrain, is_edge }

pub type Oasis {
  pub readonly terrain: Terrain,
  pub readonly animals: List<Animal>,
  pub readonly fish: List<Square>,
}
  // Everyone has somewhere to drink, and no fish is out of water or cut off from the deep.
  claim every animal in @animals { animal.can_drink(@terrain) }
  claim every square in @fish {
    @terrain[square].is_water and swim_of(@terrain).ever_reaches(square)
  }
  // Each animal has a square to itself, and they're listed from the largest down.
  claim every later in 0..@animals.size {
    every earlier in 0..later {
      @animals[earlier].square != @animals[later].square
        and @animals[earlier].size() >= @animals[later].size()
    }
  }

// Returns none unless everyone starts with a place of their own. Animals of one size keep their
// order.
pub fn Oasis.of(terrain: Terrain, animals: [Animal], fish: [Square]) -> Oasis? {
  claim (result is not none) == is_fit_to_start(terrain, animals, fish)
  claim if result is some(oasis) {
    oasis.terrain == terrain and oasis.fish == fish and is_permutation(oasis.animals, animals)
  }

  claim if result is some(oasis) {
    keeps_ties(oasis.animals, animals, (a, b) => a.size() > b.size())
  }

  by_size = animals.sorted_by(animal => -animal.size())
  if not by_size.all(animal => animal.can_drink(terrain)) { return none }
  for index, animal in by_size {
    if by_size[..index].any(other => other.square == animal.square) { return none }
  }

  distances = measure(swim_of(terrain))
  if fish.any(square => distances[square] is none) { return none }
  Oasis { terrain, animals: by_size, fish: fish.list() }
}

spec fn is_fit_to_start(terrain: Terrain, animals: [Animal], fish: [Square]) -> Bool {
  (every animal in animals { animal.can_drink(terrain) })
    and (every later in 0..animals.size {
      every earlier in 0..later { animals[earlier].square != animals[later].square }
    })
    and every square in fish { swim_of(terrain).ever_reaches(square) }
}

pub fn Oasis.animal_at(self, square: Square) -> Animal? {
  claim every animal in @animals { (animal.square == square) == (result == some(animal)) }
  claim if result is some(animal) { @animals.has(animal) }

  @animals.first_where(animal => animal.square == square)
}

pub type Refusal = not_water | not_at_edge | strands_fish(Square) | leaves_thirsty(Animal)
pub type Outcome = dried(Oasis) | refused(Refusal)

// What would come of drying a square. The animals and the fish keep their order in their lists.
pub fn Oasis.dry(self, square: Square) -> Outcome {
  claim never panics
  claim terminates
  claim match result {
    :dried(next) => is_next_week(self, square, next)
    :refused(refusal) => is_true_reason(self, square, refusal)
  }

  if not @terrain[square].is_water { return :refused(:not_water) }
  if not is_edge(@terrain, square) { return :refused(:not_at_edge) }
  terrain = without_water_at(@terrain, square)

  var fish = List<Square>()
  for index, end in retreat(terrain, @fish) {
    fish.push(end else return :refused(:strands_fish(@fish[index])))
  }

  animals = settle(terrain, @animals)
  if @animals.get(animals.size) is some(thirsty) { return :refused(:leaves_thirsty(thirsty)) }
  :dried(Oasis { terrain, animals, fish })
}

fn without_water_at(terrain: Terrain, square: Square) -> Terrain {
  claim every other: Square {
    result[other] == if other == square { :mud } else { terrain[other] }
  }

  var dried = terrain
  dried[square] = :mud
  dried
}

// One square at the water's edge has dried, every fish has retreated, and every animal has chosen.
pub spec fn is_next_week(oasis: Oasis, square: Square, next: Oasis) -> Bool {
  is_edge(oasis.terrain, square)
    and next.terrain == without_water_at(oasis.terrain, square)
    and next.fish.size == oasis.fish.size
    and (every index, start in oasis.fish { has_retreated(next.terrain, start, next.fish[index]) })
    and next.animals.size == oasis.animals.size
    and chose_in_turn(next.terrain, oasis.animals, next.animals)
}

// Where several reasons are true, it's the first of these.
spec fn is_true_reason(oasis: Oasis, square: Square, refusal: Refusal) -> Bool {
  terrain = without_water_at(oasis.terrain, square)
  settled = settle(terrain, oasis.animals)
  match refusal {
    :not_water => not oasis.terrain[square].is_water
    :not_at_edge => oasis.terrain[square].is_water and not is_edge(oasis.terrain, square)
    :strands_fish(start) =>
      is_edge(oasis.terrain, square) and oasis.fish.has(start) and is_stranded(terrain, start)
    :leaves_thirsty(animal) => is_edge(oasis.terrain, square)
      and (every start in oasis.fish { not is_stranded(terrain, start) })
      and oasis.animals.get(settled.size) == some(animal)
      and has_nowhere(terrain, animal, taken_squares(oasis.animals, settled))
  }
}

// Nobody is moved without cause: either its own water dried, or a larger animal took its square.
pub proof fn only_the_larger_push(oasis: Oasis, square: Square, next: Oasis, index: Int) {
  require is_next_week(oasis, square, next) and 0 <= index < oasis.animals.size

  spec animal = oasis.animals[index]
  claim next.animals[index] == animal
    or animal.drinks_at() == some(square)
    or any other in next.animals {
      other.square == animal.square and other.size() > animal.size()
    }
}
