import random
import ./challenge { challenge_of }
import ./grid { at, name_of, squares_at }
import ./levels { levels }
import ./maps { oasis_of }
import ./model { Week, every_square, random_oasis }
import ./plan { Plan, twin_pools }
import ./play { played }
import ./pools { is_peaceful }
import ./terrain { is_edge, squares_where }

// The way of Heavyweights is I7 G3 G4 H6.
fn heavyweights() -> Level { levels[5] }

// The advice that takes no search.
fn at_once(names: Str) -> Advice? {
  Guide.level(heavyweights()).next_step(played(heavyweights().start, names))
}

test "on course, the advice comes at once, and keeps to the level's own way where it can" {
  expect at_once("") == some(:dry(at("I7"), 4))
  expect at_once(each("I7 G3", "G3 I7")) == some(:dry(at("G4"), 2))
  expect at_once("H6 G3") == some(:dry(at("I7"), 2))
  expect at_once(each("D2", "I7 D2", "D2 E2 F2 C3 C4")) is none
}

test "the week to go back to is the last that was on course" {
  expect last_week_on_course(heavyweights(), squares_at("D2 I7")) == 0
  expect last_week_on_course(heavyweights(), squares_at("G3 I7 D2 E2")) == 2
  expect last_week_on_course(heavyweights(), squares_at("H6 D2 E2")) == 1
}

fn advice_for(guide: Guide, play: Play) -> Advice {
  if guide.next_step(play) is some(advice) { return advice }
  var inquiry = Inquiry(guide, play)
  loop {
    if inquiry.run(7) is some(advice) { return advice }
  }
}

// Follows the hints to the end, and has the model judge each one.
fn expect_true_hints(level: Level, take start: Play) {
  var play = start
  if advice_for(:level(level), play) is :no_way(some(:last_on_course(week))) {
    expect Week.of(play.oasis).fewest_weeks(4) is none and week < play.weeks()
    play = Play.after(level.start, play.dried[..week]) else panic("these weeks have been played")
  }

  :dry(_, weeks) = advice_for(:level(level), play) else panic("going back didn't help")
  expect Week.of(play.oasis).fewest_weeks(weeks) == some(weeks)
  for left in reverse 1..=weeks {
    :dry(square, promised) = advice_for(:level(level), play) else panic("the hints gave out")
    expect promised == left and play.dry(square) is none
  }

  expect Week.of(play.oasis).is_won()
}

test "wherever the player has strayed, the hints bring peace in just the weeks that they name" {
  set_time_limit(2m)
  level = levels[each(0..5)]
  stride = each(3, 7, 11)
  var play = Play(level.start)
  for week in 0..each(0, 1, 4, 12) {
    edges = squares_where(square => is_edge(play.oasis.terrain, square))
    _ = play.dry(edges[(week + 1) * stride % edges.size])
    if Week.of(play.oasis).is_won() { return }
  }

  expect_true_hints(level, play)
}

test "off course, a hint sees a peace that's four weeks away, and not one that's five" {
  expect advice_for(:level(heavyweights()), played(heavyweights().start, "D2")) is :dry(_, 4)

  horseshoe = levels[8]
  play = played(horseshoe.start, "J6")
  expect Week.of(play.oasis).fewest_weeks(5) == some(5)
  expect advice_for(:level(horseshoe), play) == :no_way(:last_on_course(0))
}

// Every run of moves that first brings peace in just this many weeks, found by trying every square.
// A position's mud tells its week, so one that led nowhere will lead nowhere again.
fn every_way(oasis: Oasis, weeks: Int, edit dead_ends: Set<Oasis>) -> List<List<Square>> {
  if weeks == 0 {
    return if is_peaceful(oasis) { [[]] } else { [] }
  }

  if dead_ends.has(oasis) or is_peaceful(oasis) { return [] }
  var ways = List<List<Square>>()
  for square in every_square() {
    :dried(next) = oasis.dry(square) else continue
    for rest in every_way(next, weeks - 1, edit dead_ends) { ways.push([square] + rest) }
  }

  if ways.is_empty() { dead_ends.add(oasis) }
  ways
}

fn names_in(ways: [List<Square>]) -> List<Text> {
  squares_where(square => ways.any(way => way.has(square))).map(name_of)
}

// Judges a hint by `course`, which has the moves up to each week from which par can be made.
fn expect_fair_hint(level: Level, play: Play, course: Set<List<Square>>) {
  advice = advice_for(:level(level), play)
  if course.has(play.dried) {
    expect advice is :dry(square, weeks)
      and course.has(play.dried + [square])
      and weeks == level.par() - play.weeks()
  } else if advice is :no_way(some(:last_on_course(week))) {
    expect course.has(play.dried[..week].list()) and not course.has(play.dried[..=week].list())
  }
}

test "no hint costs a player a week from which par can be made" {
  set_time_limit(20m)
  level = levels[each(0..levels.size)]
  var course = Set<List<Square>>(), dead_ends = Set<Oasis>(), rng = random.new(1)
  ways = every_way(level.start, level.par(), edit dead_ends)

  // If a map has changed, this gives its level's `other_squares`.
  expect names_in(ways) == names_in(level.par_ways)
  expect ways.sorted() == level.par_ways.sorted()
  for way in ways {
    for week in 0..=way.size { course.add(way[..week].list()) }
  }

  plays =
    course.keys().filter(it => it.size < level.par()).filter_map(it => Play.after(level.start, it))
  for play in plays { expect_fair_hint(level, play, course) }

  // Off course a hint has to search, so only some games stray, by one move and then by more.
  for _ in 0..8 {
    var play = copy plays[rng.below(plays.size)]
    for _ in 0..3 {
      choices = squares_where(it => play.oasis.dry(it) is :dried(next) and not is_peaceful(next))
      expect play.dry(choices[rng.below(choices.size)]) is none
      expect_fair_hint(level, play, course)
    }
  }
}

fn advice_after(known: Challenge, names: Str) -> Advice {
  advice_for(:known_way(known), played(known.design.start, names))
}

test "on an oasis of one's own, a hint follows the known way, even past a shorter one" {
  known = challenge_of("Twin Pools", twin_pools(), "G4 F4 E4 D4 E5")
  expect advice_after(known, "") == :dry(at("G4"), 5)
  expect advice_after(known, "G4 F4 E4 D4") == :dry(at("E5"), 1)
  expect advice_after(known, "F4") is :dry(_, 1)
}

test "with no way in four weeks, it says where the known way parts, and never to go back" {
  set_time_limit(2m)
  known = challenge_of("Gorge", Plan.copied_from(levels[10].start), "G6 H4 H5 G3 B4 C4")
  expect advice_after(known, "C2") == :no_way(:parting(1))
    and advice_after(known, "G6 C2") == :no_way(:parting(2))

  // This can still make par, by another way.
  expect advice_after(known, "H4") == :no_way(:parting(1))
  expect advice_for(:no_guide, Play(known.design.start)) == :no_way(none)
}

test "in a try of any oasis, the hint is the model's shortest way" {
  start = random_oasis(u32(each(0..300)))
  match advice_for(:no_guide, Play(start)) {
    :dry(square, weeks) => {
      expect Week.of(start).fewest_weeks(4) == some(weeks)
      :next(next) = Week.of(start).dry(square) else panic("the model refused the hint")
      expect if weeks == 1 { next.is_won() } else { next.fewest_weeks(3) == some(weeks - 1) }
    }
    advice => expect advice == :no_way(none) and Week.of(start).fewest_weeks(4) is none
  }
}

test "a search that's stopped is out of time only if it has weeks left to look through" {
  // No way brings peace here, and there are few positions.
  var inquiry = Inquiry(:no_guide, Play(oasis_of("""
    Z> ~  ~  ~
    #  L^ .  .
    """)))
  var said: List<Advice> = []
  while inquiry.run(1) is none { said.push(inquiry.so_far()) }
  expect said.first() == some(:out_of_time(1, none)) and said.last() == some(:no_way(none))
}
