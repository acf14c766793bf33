// The oases to play, from the gentlest to the hardest. maps.stet explains how they're drawn.
import ./grid { Square, square_named }
import ./maps { read_map }
import ./oasis { Oasis }

// `way` is a shortest solution, so its length is the level's par.
pub data Level { name: Text, advice: Text, start: Oasis, way: List<Square> }

pub fn Level.par(self) -> Int { @way.size }

fn level(name: Str, advice: Str, way: Str, map: Str) -> Level {
  Level {
    name,
    advice,
    start: read_map(map) else panic("the map of {name} is wrong"),
    way: way.words().list().map(word => square_named(word) else panic("{word} isn't a square")),
  }
}

pub const levels: List<Level> = [
  level(
    "The Narrow Neck",
    advice: "Lions and zebras quarrel over a pool that they share. Dry one square to give each its own.",
    way: "F4",
    map: """
      .  .  .  .  .  .  .  .  .  T  .
      T  .  .  Gv .  .  .  ~  ~  .  .
      .  .  ~  ~  ~  .  ~  ~  f  ~  .
      .  Z> ~  =  ~  ~  ~  =  =  ~  L<
      .  .  f  =  ~  .  ~  =  ~  ~  .
      .  .  ~  ~  .  .  .  ~  ~  W< .
      .  .  .  E^ .  T  .  .  .  .  #
      #  .  .  .  .  .  .  .  .  #  #
      """,
  ),
]
