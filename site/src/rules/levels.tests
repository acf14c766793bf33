import ./grid { column_of, columns, name_of, row_of, rows }
import ./play { after }
import ./pools { all_pools, is_peaceful }
import ./solver { shortest_way }

test "each level starts as one pool with a quarrel, and its way brings peace" {
  level = levels[each(0..levels.size)]
  expect all_pools(level.start.terrain).size == 1 and not is_peaceful(level.start)
  expect is_peaceful(after(level.start, level.way.map(name_of).join(" ")))
}

test "no level can be won in fewer weeks than its par" {
  set_time_limit(5m)
  level = levels[each(0..levels.size)]
  expect shortest_way(level.start, level.par() - 1) is none
}

test "there's land all round the water, so that the rim of the board is never a shore" {
  for level in levels {
    for square in all_pools(level.start.terrain)[0] {
      expect 0 < column_of(square) < columns - 1 and 0 < row_of(square) < rows - 1
    }
  }
}

test "the levels never get shorter, and each has its own name to save a score under" {
  pars = levels.map(it => it.par())
  expect pars == pars.sorted()
  expect Set.of(levels.map(it => it.name)).size == levels.size
}

// This is what a player would notice going wrong, checked without the rules' own helpers.
test "in any game, the water shrinks by a square a week and nobody comes to harm" (
  number: u8,
  picks: List<u8>,
) {
  start = levels[Int(number) % levels.size].start
  var oasis = start, weeks = 0
  for pick in picks {
    pools = all_pools(oasis.terrain).flat_map(pool => pool)
    :dried(next) = oasis.dry(pools[Int(pick) % pools.size]) else continue
    oasis = next
    weeks += 1
    expect oasis.terrain.count(it => it.is_water) == start.terrain.count(it => it.is_water) - weeks
    expect oasis.fish.size == start.fish.size and oasis.fish.all(it => oasis.terrain[it].is_water)
    expect Set.of(oasis.animals.map(it => it.square)).size == start.animals.size
    for animal in oasis.animals {
      ahead = animal.square + animal.facing.across + animal.facing.down * columns
      expect oasis.terrain[animal.square].is_land and oasis.terrain[ahead].is_water
    }
  }
}
