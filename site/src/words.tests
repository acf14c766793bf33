import ./rules/animals { animal }
import ./rules/grid { at }
import ./rules/maps { oasis_of }
import ./rules/play { after }

fn bank() -> Oasis {
  oasis_of("""
    .  Ev Zv Zv .  .  .
    .  ~  ~  ~  ~  .  ~  L<
    .  ~  =  F  ~  ~  ~
    .  .  .  H^ .  .  .  #
    """)
}

fn told(oasis: Oasis, name: Str) -> Text { listed(changes(oasis, after(oasis, name))) }

test "a week's changes tell who steps, who is pushed and who turns" {
  expect told(bank(), "B2") == "the elephant steps to C1 and a zebra is pushed to E1"
  expect told(oasis_of("~ L< ~"), "A1") == "the lion turns east and a pool is gone"
  expect told(bank(), "F3") == "the pool splits"
  expect told(bank(), "B3") == "nobody moves"
  expect told(oasis_of("~ f ~ ="), "A1") == "fish swim toward the deep"
}

test "each refusal has its reason" {
  expect reason_for(bank(), at("H4"), :not_water)
    == "H4 is a rock. Choose water at the edge of a pool."
  expect reason_for(bank(), at("C3"), :not_at_edge)
    == "C3 can't dry yet, because it has water on all four sides."
  expect reason_for(bank(), at("F3"), :strands_fish(at("G3")))
    == "F3 can't dry: the fish at G3 would be stranded, with no way to deep water."
  expect reason_for(bank(), at("G2"), :leaves_thirsty(animal("lion H2 west")))
    == "G2 can't dry: the lion at H2 would have nowhere to drink."
}

test "an animal is described with the rivals at its pool" {
  expect about_animal(bank(), animal("lion H2 west"))
    == "The lion at H2 quarrels with the zebra at C1, the zebra at D1 and the hyena at D4."
  expect about_animal(after(bank(), "F3"), animal("lion H2 west"))
    == "The lion at H2 drinks in peace."
}

expect square_label(bank(), at("B1")) == "B1, sand, elephant facing south"
expect square_label(bank(), at("D3")) == "D3, deep water, 1 fish"

expect hint_for(:out_of_time(1, none))
  == "There's no way to peace within 1 week from here. Looking further would take too long."
