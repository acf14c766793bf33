import ./grid { name_of }
import ./maps { oasis_of }

// The shortest way that takes at most this many weeks, as the names of its squares.
pub fn shortest_way(oasis: Oasis, max_weeks: Size) -> Text? {
  var search = Search(oasis, max_weeks)
  :way(moves) = search.run(Int.max_value()) else return none
  moves.map(name_of).join(" ")
}

fn double_neck() -> Oasis {
  oasis_of("""
    #  #  #  #  #
    Z> ~  ~  ~  #
    #  ~  ~  ~  L<
    """)
}

test "it finds the shortest way, and none if it's given too few weeks" {
  expect shortest_way(double_neck(), each(2, 5)) == "C2 B3"
  expect shortest_way(double_neck(), each(0, 1)) is none
}

test "it finds no way if the rivals have only one square to drink from" {
  expect shortest_way(oasis_of("Z> ~ L<"), 9) is none
}

test "a search goes on from where it stopped" {
  var search = Search(double_neck(), 5)
  expect search.run(1) == :unfinished
  expect search.run(9) is :way([_, _])
}

test "a search that has ended gives the same answer again" {
  var search = Search(double_neck(), each(1, 2))
  finding = search.run(99)
  expect finding != :unfinished and search.run(99) == finding
}

test "a week is ruled out only once every move in it has been tried" {
  // Each of the three squares can dry, then either of the other two, and no way brings peace.
  var search = Search(
    oasis_of("""
      Z> ~  ~  ~
      #  L^ .  .
      """),
    2,
  )
  var weeks: List<Int> = [search.weeks_ruled_out()]
  while search.run(1) == :unfinished { weeks.push(search.weeks_ruled_out()) }
  expect weeks == [0, 1, 1, 1, 2]
}
