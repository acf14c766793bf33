import ../rules/maps { oasis_of }
import ../rules/oasis { after }

test "a line joins each animal to its nearest rival, once, until they're parted" {
  oasis = oasis_of("""
    Zv .  Zv .  Lv Gv
    ~  ~  ~  ~  ~  ~
    """)
  (far, near, lion) = (vec2(50.0, 130.0), vec2(250.0, 130.0), vec2(450.0, 130.0))
  expect Mood.of(oasis).quarrels == [(far, lion), (near, lion)]
  expect Mood.of(after(oasis, "B2")).quarrels == [(near, lion)]
  expect Mood.of(after(oasis, "D2")).quarrels.is_empty()
}
