import ./animals { animal, spelled }
import ./grid { name_of }
import ./maps { oasis_of }
import ./play { after }

fn pool_names(oasis: Oasis) -> List<Text> {
  all_pools(oasis.terrain).map(pool => pool.map(name_of).join(" "))
}

test "drying a neck splits a pool, and parts the rivals on either side" {
  oasis = oasis_of("Z> ~ ~ = L<")
  expect pool_names(oasis) == ["B1 C1 D1"] and not is_peaceful(oasis)
  expect pool_names(after(oasis, "C1")) == ["B1", "D1"] and is_peaceful(after(oasis, "C1"))
}

test "pools that touch at a corner are separate" {
  oasis = oasis_of("""
    Z> ~  .
    .  .  ~  L<
    """)
  expect pool_names(oasis) == ["B1", "C2"] and is_peaceful(oasis)
}

test "an animal between two pools drinks only from the one that it faces" {
  expect is_peaceful(oasis_of("Z> ~ L> ~"))
  expect not is_peaceful(oasis_of("Z> ~ L< ~"))
}

test "only rivals quarrel, and only those at the same pool" {
  oasis = oasis_of("""
    Lv Zv Gv Hv .  Av
    ~  ~  ~  ~  .  ~
    """)
  expect rivals_near(oasis, animal("lion A1 south")).map(spelled)
    == ["zebra B1 south", "hyena D1 south"]
  expect rivals_near(oasis, animal("giraffe C1 south")).is_empty()
  expect rivals_near(oasis, animal("gazelle F1 south")).is_empty()
}

expect pool_names(oasis_of(". #")).is_empty()

test "two species quarrel until the last pair of them is parted" {
  oasis = oasis_of("""
    Zv .  Zv .  Lv .  Gv
    ~  ~  ~  ~  ~  ~  ~
    """)
  expect are_quarreling(after(oasis, "B2"), :zebra, :lion)
  expect not are_quarreling(after(oasis, "D2"), :zebra, :lion)
  expect not are_quarreling(oasis, :giraffe, :lion)
}

test "water is calm if it has drinkers and no quarrel" {
  oasis = oasis_of("""
    Zv Lv .  Zv Gv .  .
    ~  ~  .  ~  ~  .  ~
    """)
  expect calm_water(oasis).map(name_of) == ["D2", "E2"]
}

test "a pool splits only when the square was its last link, and is lost only with its last square" {
  ring = oasis_of("""
    ~ ~ ~ . ~
    ~ . ~
    ~ ~ ~
    """)
  for (earlier, name, is_split, is_lost) in [
    ("", "B1", false, false), ("B1", "B3", true, false), ("B1", "A1", false, false),
    ("", "E1", false, true),
  ] {
    before = after(ring, earlier)
    expect has_split(before.terrain, after(before, name).terrain) == is_split
    expect has_lost_pool(before.terrain, after(before, name).terrain) == is_lost
  }
}
