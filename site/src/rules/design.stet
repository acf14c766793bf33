// A drawn oasis that's fit to play, and the reasons why one isn't.
import unicode
import ./animals { Animal }
import ./distances { measure }
import ./fish { swim_of }
import ./grid { Square }
import ./oasis { Oasis }
import ./plan { Plan }
import ./pools { is_at_peace, is_peaceful }

pub const longest_name = 30

// Wherever a name came from, it has none of the spaces that the maker takes off a typed one.
pub type Name = Text where 1 <= it.char_count() <= longest_name and unicode.trim(it) == it

pub type Design { pub readonly name: Name, pub readonly plan: Plan, pub readonly start: Oasis }
  // The plan alone decides how it plays.
  claim start_of(@plan) == some(@start)
  claim not is_at_peace(@start)

pub type Flaw = thirsty(Animal) | stranded(Square) | no_quarrel | bad_name

pub fn start_of(plan: Plan) -> Oasis? { Oasis.of(plan.terrain(), plan.animals(), plan.fish()) }

pub fn Design.of(name: Str, plan: Plan) -> Design fails Flaw {
  claim if succeeds { result.name == name and result.plan == plan }
  claim if fails flaw { is_first_flaw(name, plan, flaw) }

  terrain = plan.terrain()
  if plan.animals().first_where(it => not it.can_drink(terrain)) is some(animal) {
    fail :thirsty(animal)
  }

  distances = measure(swim_of(terrain))
  for square, tile in plan.tiles {
    if tile.has_fish() and distances[square] is none { fail :stranded(square) }
  }

  start = start_of(plan) else never
  if is_peaceful(start) { fail :no_quarrel }
  Design { name: Name.of(name) else fail :bad_name, plan, start }
}

// The flaw is real, and none comes before it, either in the order of `Flaw` or by rows.
spec fn is_first_flaw(name: Str, plan: Plan, flaw: Flaw) -> Bool {
  (terrain, swim) = (plan.terrain(), swim_of(plan.terrain()))
  match flaw {
    :thirsty(animal) => plan.animals().has(animal)
      and not animal.can_drink(terrain)
      and every other in plan.animals() {
        other.square >= animal.square or other.can_drink(terrain)
      }
    :stranded(square) => (every animal in plan.animals() { animal.can_drink(terrain) })
      and plan.fish().has(square)
      and not swim.ever_reaches(square)
      and every other in plan.fish() { other >= square or swim.ever_reaches(other) }
    :no_quarrel => start_of(plan) is some(start) and is_at_peace(start)
    :bad_name => start_of(plan) is some(start)
      and not is_at_peace(start)
      and not (1 <= name.char_count() <= 30 and unicode.trim(name) == name)
  }
}
