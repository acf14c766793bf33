import ./animals { spelled }
import ./grid { at }
import ./levels { levels }
import ./maps { oasis_of }

pub fn plan_of(map: Str) -> Plan { Plan.copied_from(oasis_of(map)) }

pub fn twin_pools() -> Plan {
  plan_of("""
    .
    .
    .
    .  Z> =  ~  ~  ~  ~
    .  .  ~  f  ~  ~  =  L<
    """)
}

// It's nearly all shore, and there's no way to peace within four weeks. It has twelve fish and
// twelve animals, the most that the maker allows.
pub fn crowded_board() -> Plan {
  plan_of("""
    f  ~  ~  Ev ~  ~  f  ~  Rv ~  f
    ~  Z> ~  ~  ~  ~  .  ~  ~  ~  ~
    ~  ~  ~  ~  L> ~  ~  ~  ~  .  f
    f  ~  .  ~  ~  =  =  Hv ~  ~  ~
    A> ~  ~  ~  ~  .  ~  ~  f  ~  L<
    ~  ~  f  Z^ ~  ~  ~  ~  .  ~  ~
    ~  A> ~  ~  ~  ~  H^ ~  ~  ~  f
    f  ~  ~  f  E^ ~  f  ~  f  R^ ~
    """)
}

test "a plan lists its animals by rows, whatever their sizes" {
  plan = plan_of("""
    #  Lv T
    Z> f  =  F  E<
    """)
  expect plan.animals().map(spelled) == ["lion B1 south", "zebra A2 east", "elephant E2 west"]
  expect plan.fish() == [at("B2"), at("D2")]
  expect plan.terrain()[at("A1")..=at("D1")] == [:rock, :sand, :palm, :sand]
}

test "a copy of a level has just that level's start" {
  start = levels[each(0..levels.size)].start
  plan = Plan.copied_from(start)
  expect Oasis.of(plan.terrain(), plan.animals(), plan.fish()) == some(start)
}

test "a saved plan reads back, unless it has thirteen fish" {
  expect json.try_decode<Plan>(json.encode(twin_pools())) == some(twin_pools())
  crowded = json.encode([Tile.water(true, true); square_count])
  expect json.try_decode<Tiles>(crowded) is not none
  expect json.try_decode<Plan>("\{\"tiles\":{crowded}}") is none
}
