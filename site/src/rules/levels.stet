// The twelve oases, from the gentlest to the hardest. In the code, only these are called levels.
// maps.stet explains how they're drawn.
import ./grid { Square, squares_named }
import ./maps { read_map }
import ./oasis { Oasis }
import ./play { Play }
import ./pools { is_peaceful }
import ./ways { is_way }

// `way` is a shortest solution, so its length is the level's par. `par_ways` has it and the others
// that are as short.
pub type Level {
  pub readonly name: Text,
  pub readonly advice: Text,
  pub readonly start: Oasis,
  pub readonly way: List<Square>,
  pub readonly par_ways: List<List<Square>>,
}
  claim is_way(@start, @way)
  claim every other in @par_ways { is_way(@start, other) and other.size == @way.size }

pub fn Level.par(self) -> Int { @way.size }

// No way is shorter than par, and none that makes par is missing. Only a search of every game shows
// that, which is too slow for the page or its build, so a test does it.
pub spec fn Level.has_every_par_way(self) -> Bool {
  every moves: List<Square> {
    if is_way(@start, moves) and moves.size <= @way.size { @par_ways.has(moves) }
  }
}

// `other_squares` are those that `way` doesn't dry, and some other way to par does.
fn level(name: Str, advice: Str, way: Str, map: Str, other_squares: Str = "") -> Level {
  start = read_map(map) else panic("the map of {name} is wrong")
  moves = squares_named(way) else panic("the way of {name} is misspelled")
  others = squares_named(other_squares) else panic("the other squares of {name} are misspelled")
  end = Play.after(start, moves) else panic("the way of {name} is refused")
  if moves.is_empty() or not is_peaceful(end.oasis) { panic("the way of {name} doesn't win") }
  par_ways = ways_among(moves + others, Play(start), moves.size)
  Level { name, advice, start, way: moves, par_ways }
}

// The ways of `weeks` moves that go on from this game by only these squares, in the squares' order.
fn ways_among(squares: [Square], play: Play, weeks: Int) -> List<List<Square>> {
  require weeks > 0
  claim every way in result { is_way(play.start, way) and way.size == weeks }

  if play.weeks() == weeks {
    return if is_peaceful(play.oasis) { [play.dried] } else { [] }
  }

  var ways = List<List<Square>>()
  for square in squares {
    var next = play
    if next.dry(square) is none { ways.append(ways_among(squares, next, weeks)) }
  }

  ways
}

pub const levels: List<Level> = [
  level(
    "The Narrow Neck",
    advice: "Lions and zebras quarrel over a pool that they share. Dry one square to give each its own.",
    way: "F4",
    map: """
      .  .  .  .  .  .  .  .  .  T  .
      T  .  .  Gv .  .  .  ~  ~  .  .
      .  .  ~  ~  ~  .  ~  ~  f  ~  .
      .  Z> ~  =  ~  ~  ~  =  =  ~  L<
      .  .  f  =  ~  .  ~  =  ~  ~  .
      .  .  ~  ~  .  .  .  ~  ~  W< .
      .  .  .  E^ .  T  .  .  .  .  #
      #  .  .  .  .  .  .  .  .  #  #
      """,
  ),
  level(
    "A Turn of the Head",
    advice: "An animal drinks from the square that it faces. If that dries, it turns to any other water beside it.",
    way: "D5 D4",
    map: """
      .  .  .  .  .  .  .  .  .  .  .
      .  T  .  .  .  .  .  .  .  #  .
      .  .  ~  ~  .  .  .  ~  ~  .  .
      .  ~  =  ~  ~  ~  ~  ~  =  f  .
      .  ~  =  ~  Z< .  ~  =  =  ~  .
      .  L^ ~  ~  .  .  .  ~  ~  .  .
      #  .  .  .  .  .  .  .  .  .  T
      .  .  .  .  .  .  .  .  .  .  .
      """,
  ),
  level(
    "Make Way",
    advice: "An animal with no water beside it walks to the nearest place, and pushes smaller ones aside. On a tie, it goes to its own left.",
    way: "C2 E4",
    map: """
      .  .  Ev Zv .  .  .  .  .  T  .
      .  ~  f  ~  Lv .  .  .  .  .  .
      .  ~  =  =  ~  Wv .  .  .  #  .
      .  ~  ~  ~  ~  ~  ~  .  .  .  .
      .  .  .  ~  .  .  ~  ~  ~  .  .
      .  #  .  .  .  .  ~  =  =  ~  .
      T  .  .  .  .  .  .  ~  ~  ~  .
      .  .  .  .  .  .  .  .  .  .  .
      """,
  ),
  level(
    "Slow Swimmers",
    advice: "Fish swim one square a week toward the dark, deep water. Don't cut one off before it's through.",
    way: "C6 B4 G4",
    map: """
      .  .  .  .  .  .  .  .  Gv .  .
      T  .  .  .  .  .  .  ~  ~  .  .
      .  .  ~  ~  .  Zv ~  ~  ~  ~  .
      .  f  =  =  ~  ~  ~  ~  ~  ~  .
      .  ~  =  =  ~  .  L^ f  ~  .  .
      .  W^ ~  ~  .  .  .  .  ~  .  #
      .  .  .  .  .  T  .  .  .  .  .
      #  .  .  .  .  .  .  .  .  .  .
      """,
    other_squares: "H2 I2 C3 D3 G3 H3 I3 J3 C4 D4 I4 J4 B5 C5 D5 E5 I5 D6 I6",
  ),
  level(
    "Split Rock",
    advice: "Two quarrels now, and one well-placed cut can end both. Nobody walks through a rock.",
    way: "I5 F4 G4",
    map: """
      .  .  .  .  #  .  .  .  .  .  .
      .  ~  ~  .  #  .  .  ~  ~  .  .
      .  ~  =  ~  #  Av ~  =  f  ~  .
      .  f  =  ~  ~  ~  ~  =  =  ~  .
      .  H> ~  ~  ~  ~  G< ~  ~  .  .
      .  .  .  ~  .  #  .  R^ E^ .  .
      T  .  .  .  .  #  .  .  .  T  .
      .  .  .  .  .  #  #  .  .  .  .
      """,
  ),
  level(
    "Heavyweights",
    advice: "The elephant chooses first and the rhino next. Everyone else makes do with what's left.",
    way: "I7 G3 G4 H6",
    map: """
      .  #  .  .  .  .  .  .  .  .  .
      .  .  .  ~  ~  ~  .  .  .  T  .
      .  .  ~  =  =  ~  ~  L< .  .  .
      .  .  ~  ~  ~  ~  f  W< .  .  .
      .  .  .  Z> ~  ~  .  .  ~  .  .
      T  .  .  .  ~  ~  ~  ~  =  ~  .
      .  .  .  .  .  .  ~  =  =  ~  E<
      .  #  .  .  .  .  .  .  R^ .  .
      """,
  ),
  level(
    "The Island",
    advice: "A ring of water takes two cuts to part. Pools that touch only at a corner are separate.",
    way: "D4 E2 C4 F2",
    map: """
      .  .  .  .  Zv .  Wv .  .  .  .
      .  .  .  ~  f  ~  f  ~  Gv .  T
      .  .  ~  =  ~  L^ .  ~  ~  .  .
      .  ~  =  =  .  .  T  .  ~  ~  .
      .  ~  =  ~  .  .  .  .  =  ~  .
      .  Z^ ~  ~  ~  .  .  ~  =  ~  .
      #  .  .  .  ~  ~  ~  ~  ~  .  .
      .  .  .  .  .  .  .  .  .  .  .
      """,
    other_squares: "D2 C3 D3",
  ),
  level(
    "Three's a Crowd",
    advice: "The lion, the hyena and the gazelle each need a pool that the other two don't share.",
    way: "G3 I4 H3 F4",
    map: """
      .  .  .  .  .  .  .  .  .  .  .
      .  ~  ~  f  .  Lv .  ~  ~  f  .
      W> ~  =  ~  ~  ~  ~  ~  =  ~  .
      .  .  ~  .  .  ~  .  H^ ~  A< .
      .  .  .  .  .  ~  .  .  .  .  .
      T  .  .  ~  ~  =  ~  ~  .  .  #
      .  .  .  G^ ~  =  ~  .  .  .  .
      .  #  .  .  .  .  .  .  .  .  T
      """,
  ),
  level(
    "The Horseshoe",
    advice: "One zebra can't push another. The fish at the far tip has a long way to swim.",
    way: "E4 C6 D5 G2 F3",
    map: """
      .  .  .  .  .  Lv .  .  .  T  .
      .  .  .  ~  ~  ~  ~  ~  .  .  .
      .  .  ~  =  f  ~  Z^ ~  f  .  .
      R> ~  =  =  ~  .  .  .  ~  .  .
      .  ~  =  ~  Z^ .  #  .  .  .  .
      .  ~  ~  ~  W< .  .  .  ~  ~  .
      .  .  .  ~  ~  ~  ~  ~  =  ~  E<
      T  .  .  .  .  .  .  .  .  .  .
      """,
    other_squares: "D6",
  ),
  level(
    "The Loop",
    advice: "The lion wants nothing to do with the zebras or the hyena, but they don't mind each other.",
    way: "I6 H6 D3 C4 F4",
    map: """
      T  .  .  .  .  Zv .  .  .  .  .
      .  ~  f  .  .  f  ~  .  Zv .  .
      .  ~  =  ~  ~  ~  ~  ~  ~  .  .
      .  ~  ~  L^ .  f  .  .  ~  ~  .
      .  H^ ~  .  .  ~  .  Rv =  ~  .
      .  .  ~  ~  ~  ~  ~  ~  =  ~  .
      .  .  .  .  ~  =  ~  .  E^ .  .
      #  .  .  .  .  .  .  .  .  .  T
      """,
    other_squares: "F5",
  ),
  level(
    "The Gorge",
    advice: "Two channels run through the gorge, and closing both of them is only the start.",
    way: "G6 H4 H5 G3 B4 C4",
    map: """
      .  .  Rv .  .  .  #  .  .  .  T
      .  .  ~  f  ~  .  #  .  f  Zv .
      .  ~  =  =  ~  ~  ~  ~  ~  ~  .
      .  ~  ~  ~  .  T  .  ~  =  ~  .
      .  E^ ~  .  .  #  L> ~  =  ~  W<
      .  .  ~  ~  ~  ~  ~  ~  ~  .  .
      T  .  .  ~  ~  .  #  Z^ .  .  .
      .  .  .  .  .  .  #  .  .  .  .
      """,
    other_squares: "H3",
  ),
  level(
    "The Last Water Hole",
    advice: "It's the height of summer, and everyone has come. Find the six weeks that bring peace.",
    way: "G3 E5 H4 F4 F6 I4",
    map: """
      T  .  .  .  .  .  .  .  .  .  .
      .  .  ~  ~  ~  .  .  ~  ~  .  .
      .  ~  =  =  ~  ~  ~  ~  =  ~  W<
      H> ~  ~  f  ~  ~  A> f  ~  ~  L<
      .  .  G> ~  ~  R< .  .  ~  Z< .
      .  .  ~  ~  =  ~  ~  ~  ~  .  .
      .  .  .  ~  f  ~  .  .  .  .  T
      #  .  .  E^ .  .  .  .  .  .  #
      """,
  ),
]
