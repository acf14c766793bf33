// The rules over again, written slowly and plainly from README.md. It calls none of the game's
// functions, so that a mistake in one of those, or in a claim that uses it, shows as a difference.
import random
import ./animals { Animal, Species }
import ./grid { Direction, Square }
import ./levels { levels }
import ./oasis { Oasis, Refusal }
import ./pools
import ./solver { Search }
import ./terrain { Ground }

pub data Week { ground: List<Ground>, animals: List<Animal>, fish: List<Square> }
pub type Sequel = next(Week) | refused(Refusal)

pub fn Week.of(oasis: Oasis) -> Week {
  Week { ground: oasis.terrain.list(), animals: oasis.animals, fish: oasis.fish }
}

const clockwise: List<Direction> = [:north, :east, :south, :west]

table offset(direction: Direction) -> (Int, Int) {
  :north => (0, -1)
  :east  => (1, 0)
  :south => (0, 1)
  :west  => (-1, 0)
}

table rank(species: Species) -> Int {
  :elephant => 8
  :rhino    => 7
  :giraffe  => 6
  :zebra    => 5
  :lion     => 4
  :warthog  => 3
  :hyena    => 2
  :gazelle  => 1
}

table quarrels_with(larger: Species, smaller: Species) -> Bool {
  :elephant       | :rhino   => true
  :zebra          | :lion    => true
  :lion           | :hyena   => true
  :lion or :hyena | :gazelle => true
  _               | _        => false
}

fn beside(square: Square, direction: Direction) -> Square? {
  (x, y) = (square % 11 + offset(direction).0, square / 11 + offset(direction).1)
  if 0 <= x < 11 and 0 <= y < 8 { y * 11 + x } else { none }
}

fn turned(direction: Direction, quarters: Int) -> Direction {
  clockwise[((clockwise.find(direction) else panic("there are four")) + quarters) % 4]
}

fn is_wet(ground: Ground) -> Bool { ground is :shallow | :deep }

// The steps to each square that can be reached from `starts`, over water or else over land.
fn Week.steps_from(self, starts: [Square], is_swim: Bool) -> Map<Square, Int> {
  var steps = Map.of(starts, start => (start, 0)), queue = Deque.of(starts.list())
  while queue.pop_front() is some(here) {
    for direction in clockwise {
      next = beside(here, direction) else continue
      is_open = if is_swim { is_wet(@ground[next]) } else { @ground[next] is :sand | :mud }
      if is_open and not steps.has(next) {
        steps[next] = steps[here] + 1
        queue.push_back(next)
      }
    }
  }

  steps
}

pub fn Week.dry(self, square: Square) -> Sequel {
  if not is_wet(@ground[square]) { return :refused(:not_water) }
  if clockwise.filter_map(it => beside(square, it)).all(it => is_wet(@ground[it])) {
    return :refused(:not_at_edge)
  }

  var next = self
  next.ground[square] = :mud
  to_deep = next.steps_from(every_square().filter(it => next.ground[it] == :deep), true)
  for index, fish in @fish {
    if next.ground[fish] == :deep { continue }
    ways = clockwise.filter_map(it => beside(fish, it)).filter(it => to_deep.has(it))
    next.fish[index] =
      ways.sorted_by(it => to_deep[it]).first() else return :refused(:strands_fish(fish))
  }

  for index, animal in @animals {
    next.animals[index] = next.place_for(index) else return :refused(:leaves_thirsty(animal))
  }

  :next(next)
}

fn Week.is_by_water(self, square: Square, facing: Direction) -> Bool {
  beside(square, facing) is some(water) and is_wet(@ground[water])
}

// Those before `index` have chosen, and the rest are where they were.
fn Week.place_for(self, index: Int) -> Animal? {
  animal = @animals[index]
  others = @animals[..index] + @animals[index + 1..]
  held = others.filter(it => rank(it.species) >= rank(animal.species)).map(it => it.square)
  if @is_by_water(animal.square, animal.facing) and not held.has(animal.square) { return animal }

  var places = List<((Int, Int, Int, Int), Animal)>()
  for square, steps in @steps_from([animal.square], false) {
    if held.has(square) { continue }
    (x, y) = (square % 11, square / 11)
    (left, ahead) = (offset(turned(animal.facing, 3)), offset(animal.facing))
    for reluctance, quarters in [0, 3, 1, 2] {
      facing = turned(animal.facing, quarters)
      if @is_by_water(square, facing) {
        order = (steps, -(x * left.0 + y * left.1), -(x * ahead.0 + y * ahead.1), reluctance)
        places.push((order, Animal { species: animal.species, square, facing }))
      }
    }
  }

  places.min_by(place => place.0).map(place => place.1)
}

pub fn Week.pools(self) -> List<List<Square>> {
  var found = List<List<Square>>(), water = every_square().filter(it => is_wet(@ground[it]))
  while water.first() is some(start) {
    pool = @steps_from([start], true).keys().sorted()
    water.retain(it => not pool.has(it))
    found.push(pool)
  }

  found
}

fn Week.drinkers(self, pool: [Square]) -> List<Species> {
  @animals
    .filter(it => beside(it.square, it.facing) is some(water) and pool.has(water))
    .map(it => it.species)
}

fn get_on(herd: [Species]) -> Bool { not herd.any(a => herd.any(b => quarrels_with(a, b))) }

pub fn Week.is_won(self) -> Bool { @pools().all(pool => get_on(@drinkers(pool))) }

pub fn Week.calm(self) -> List<Square> {
  @pools()
    .filter(pool => not @drinkers(pool).is_empty() and get_on(@drinkers(pool)))
    .flat_map(it => it)
}

// The fewest weeks that bring peace, if that's from 1 to `limit`.
pub fn Week.fewest_weeks(self, limit: Int) -> Int? {
  var positions = Set.of([self])
  for weeks in 1..=limit {
    var later = Set<Week>()
    for position in positions {
      for square in every_square() {
        if position.dry(square) is :next(next) { later.add(next) }
      }
    }

    if later.any(it => it.is_won()) { return weeks }
    positions = later
  }

  none
}

pub fn every_square() -> List<Square> { List.filled_by(88, it => Square(it)) }

// A small, crowded oasis with rocks all round, anywhere on the board, including at its rim.
pub fn random_oasis(seed: u32) -> Oasis {
  var rng = random.new(seed), terrain = [Ground.rock; 88], patch = List<Square>()
  (left, top) = (rng.below(3) * 3, rng.below(3) * 2)
  grounds: List<Ground> = [:sand, :sand, :sand, :sand, :shallow, :shallow, :shallow, :deep, :palm]
  for index in 0..20 { patch.push((top + index / 5) * 11 + left + index % 5) }
  for square in patch { terrain[square] = grounds[rng.below(grounds.size)] }

  // Whoever doesn't fit where they're put is left out.
  var oasis = Oasis.of(terrain, [], []) else panic("an empty oasis is always fit")
  for _ in 0..40 {
    animal = Animal {
      species: Species.all[rng.below(8)],
      square: patch[rng.below(20)],
      facing: clockwise[rng.below(4)],
    }

    if oasis.animals.size < 5 {
      oasis = Oasis.of(terrain, oasis.animals + [animal], []) else continue
    }
  }

  for _ in 0..5 {
    oasis = Oasis.of(terrain, oasis.animals, oasis.fish + [patch[rng.below(20)]]) else continue
  }

  oasis
}

// Plays until nothing can dry, and compares the game with the model at every square of every week.
fn expect_agreement(start: Oasis, seed: u32) {
  var rng = random.new(seed), oasis = start
  loop {
    week = Week.of(oasis)
    expect pools.all_pools(oasis.terrain) == week.pools()
    expect pools.calm_water(oasis) == week.calm() and pools.is_peaceful(oasis) == week.is_won()

    var choices = List<Oasis>()
    for square in every_square() {
      match oasis.dry(square) {
        :refused(refusal) => expect week.dry(square) == :refused(refusal)
        :dried(next) => {
          expect week.dry(square) == :next(Week.of(next))
          choices.push(next)
        }
      }
    }

    if choices.is_empty() { return }
    before = oasis.terrain
    oasis = choices[rng.below(choices.size)]
    growth = Week.of(oasis).pools().size - week.pools().size
    expect pools.has_split(before, oasis.terrain) == (growth > 0)
    expect pools.has_lost_pool(before, oasis.terrain) == (growth < 0)
  }
}

test "the game agrees with the model on small, crowded oases" (seed: u32) {
  expect_agreement(random_oasis(seed), seed)
}

test "the game agrees with the model on each level, until the water runs out" {
  expect_agreement(levels[each(0..levels.size)].start, 1)
}

test "the solver agrees with the model on the fewest weeks" (seed: u32) {
  oasis = random_oasis(seed)
  var search = Search(oasis, 3)
  match search.run(Int.max_value()) {
    :way(moves) => expect Week.of(oasis).fewest_weeks(3) == some(moves.size)
    else => expect Week.of(oasis).fewest_weeks(3) is none
  }
}

test "the random oases meet each refusal, and take each number of weeks" {
  weeks = List.filled_by(300, seed => Week.of(random_oasis(u32(seed))))
  sequels = weeks.flat_map(week => every_square().map(square => week.dry(square)))
  expect sequels.any(it => it is :refused(:not_at_edge))
  expect sequels.any(it => it is :refused(:strands_fish(_)))
  expect sequels.any(it => it is :refused(:leaves_thirsty(_)))
  expect Set.of(weeks.map(week => week.fewest_weeks(3)))
    == Set.of([none, some(1), some(2), some(3)])
}

test "the model finds the same par for each level" {
  set_time_limit(5m)
  level = levels[each(0..levels.size)]
  var week = Week.of(level.start)
  expect week.fewest_weeks(level.par() - 1) is none
  for square in level.way {
    :next(next) = week.dry(square) else panic("the model refused the way of {level.name}")
    week = next
  }

  expect week.is_won()
}
