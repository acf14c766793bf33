import ../rules/levels { levels }
import ../rules/maps { oasis_of }
import ../rules/play { after }

fn ends(oasis: Oasis) -> List<(Point, Point)> {
  Mood.of(oasis).quarrels.map(line => (line[0], line[line.size - 1]))
}

test "a quarrel's line keeps to the water" {
  oasis = levels[each(0..levels.size)].start
  for point in Mood.of(oasis).quarrels.flat_map(line => line) {
    (column, row) = ((point.x / 100.0).to_int_clamped(), (point.y / 100.0).to_int_clamped())
    expect oasis.terrain[row * 11 + column].is_water
  }
}

test "a line joins each animal to its nearest rival, once, until they're parted" {
  oasis = oasis_of("""
    Zv .  Zv .  Lv Gv
    ~  ~  ~  ~  ~  ~
    """)
  (far, near, lion) = (vec2(50.0, 130.0), vec2(250.0, 130.0), vec2(450.0, 130.0))
  expect ends(oasis) == [(far, lion), (near, lion)]
  expect ends(after(oasis, "B2")) == [(near, lion)]
  expect ends(after(oasis, "D2")).is_empty()
}
