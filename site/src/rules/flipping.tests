import random
import ./challenge { challenge_of }
import ./grid { squares_at }
import ./levels { levels }
import ./model { Week, every_square, random_oasis }
import ./plan { plan_of, twin_pools }

test "ground, fish and animals change sides, and so do east and west" {
  plan = plan_of("""
    T  Lv .  .  .  #
    Z> f  =  F  E< .  .  .  .  ~  ~
    .  H^
    """)
  expect flip_plan(plan) == plan_of("""
    .  .  .  .  .  #  .  .  .  Lv T
    ~  ~  .  .  .  .  E> F  =  f  Z<
    .  .  .  .  .  .  .  .  .  H^
    """)
}

test flip_name {
  "Twin Pools"                          => "Twin Pools (flipped)"
  "Twin Pools (flipped)"                => "Twin Pools (flipped) (flipped)"
  "Twin Pools (flipped) (flipped)"      => "Twin Pools (flipped) (flipped)"
  "The Long Dry Summer of the Zoo"      => "The Long Dry Summer (flipped)"
  "A Very Dry Summer\u{a0} \u{3000}Day" => "A Very Dry Summer (flipped)"
  "Two  spaces"                         => "Two  spaces (flipped)"
  "A                    gap"            => "A (flipped)"
}

expect flip_name("🦓".repeat(30)) == "{"🦓".repeat(20)} (flipped)"

test "any name gives a name that fits" (name: Text) { expect flip_name(name).char_count() <= 30 }

fn flipped_way(plan: Plan, way: Str) -> List<Square>? {
  flip_challenge(challenge_of("Mine", plan, way))?.way
}

test "the known way is flipped too" {
  expect flipped_way(twin_pools(), "G4 F4 E4 D4 E5") == some(squares_at("E4 F4 G4 H4 G5"))
}

test "the flipped way wins the mirror image of just three of the twelve" {
  winning = levels.filter(level => {
    design = Design.of(level.name, Plan.copied_from(level.start))
    flip_challenge(Challenge.of(design, level.way) else panic("its way wins")) is not none
  })

  expect winning.map(it => it.name) == ["The Narrow Neck", "A Turn of the Head", "Slow Swimmers"]
}

// A small, crowded oasis, if it's fit to play and a game of random moves wins it.
fn random_challenge(seed: u32) -> Challenge? {
  design = Design.of("Mine", Plan.copied_from(random_oasis(seed))) catch _ { return none }
  var rng = random.new(seed), play = Play(design.start)
  while not is_peaceful(play.oasis) {
    choices = every_square().filter(it => play.oasis.dry(it) is :dried(_))
    if choices.is_empty() { return none }
    _ = play.dry(choices[rng.below(choices.size)])
  }

  Challenge.of(design, play.dried)
}

type Ending = on_time | early | refused | no_peace

// How the flipped way goes by the model, and the moves that were played.
fn by_model(start: Week, way: [Square]) -> (Ending, List<Square>) {
  var week = start, dried = List<Square>()
  for square in way {
    dried.push(square + 10 - 2 * (square % 11))
    :next(next) = week.dry(dried[dried.size - 1]) else return (:refused, dried)
    if next.is_won() {
      return (if dried.size < way.size { :early } else { :on_time }, dried)
    }

    week = next
  }

  (:no_peace, dried)
}

test "random oases flip and flip back, and keep their way just as far as the model wins by it" {
  var endings = Set<Ending>()
  for seed in 0..3000 {
    challenge = random_challenge(u32(seed)) else continue
    mirror = flip_design(challenge.design)
    expect flip_design(mirror).plan == challenge.design.plan
    (ending, dried) = by_model(Week.of(mirror.start), challenge.way)
    expect flip_challenge(challenge)?.way
      == if ending is :on_time | :early { some(dried) } else { none }
    endings.add(ending)
  }

  expect endings.size == Ending.all.size
}
