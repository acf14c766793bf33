import ./grid { column_of, columns, name_of, row_of, rows }
import ./oasis { after }
import ./pools { all_pools, is_peaceful }
import ./solver { shortest_way }

test "each level starts as one pool with a quarrel, and its way brings peace" {
  level = levels[each(0..levels.size)]
  expect all_pools(level.start.terrain).size == 1 and not is_peaceful(level.start)
  expect is_peaceful(after(level.start, level.way.map(name_of).join(" ")))
}

test "no level can be won in fewer weeks than its par" {
  set_time_limit(5m)
  level = levels[each(0..levels.size)]
  expect shortest_way(level.start, level.par() - 1) is none
}

test "there's land all round the water, so that the rim of the board is never a shore" {
  for level in levels {
    for square in all_pools(level.start.terrain)[0] {
      expect 0 < column_of(square) < columns - 1 and 0 < row_of(square) < rows - 1
    }
  }
}

test "the levels never get shorter, and each has its own name to save a score under" {
  pars = levels.map(it => it.par())
  expect pars == pars.sorted()
  expect Set.of(levels.map(it => it.name)).size == levels.size
}
