import ../rules/grid { at }
import ../rules/maps { oasis_of }
import ../rules/play { after }

fn queue() -> Oasis {
  oasis_of("""
    .  Ev Zv .  .
    .  ~  ~  .  .
    .  f  =  ~  .
    """)
}

test "everyone starts in the old place and ends in the new one, forward or back" {
  weeks = [queue(), after(queue(), "B2")]
  (from, to) = each((weeks[0], weeks[1]), (weeks[1], weeks[0]))
  motion = Motion.between(from, to)
  for (oasis, time) in [(from, 0.0), (to, motion.end())] {
    expect motion.walks.map(walk => walk.pose_at(time).position)
      == oasis.animals.map(it => center_of(it.square))
    for index, walk in motion.walks {
      error = walk.pose_at(time).heading - heading_of(oasis.animals[index].facing)
      expect error.cos() > 0.999
    }

    expect motion.swims.map(swim => swim.pose_at(time).position) == oasis.fish.map(center_of)
    expect motion.backdrop_at(time).water == Backdrop.of(oasis.terrain).water
  }
}

test "a pushed animal waits for the one that pushes it" {
  walks = Motion.between(queue(), after(queue(), "B2")).walks
  expect walks[0].pose_at(0.3).is_moving and not walks[1].pose_at(0.3).is_moving
}

test "a walk goes round what's in the way" {
  oasis = oasis_of("""
    ~  L< #  .  ~
    #  .  .  .  #
    """)
  walk = Motion.between(oasis, after(oasis, "A1")).walks[0]
  expect walk.route == ["B1", "B2", "C2", "D2", "D1"].map(name => center_of(at(name)))
}

test "an animal that only turns ends up facing its new water" {
  oasis = oasis_of("~ L< ~")
  motion = Motion.between(oasis, after(oasis, "A1"))
  expect (motion.walks[0].pose_at(0.0).heading - heading_of(:west)).cos() > 0.999
  expect (motion.walks[0].pose_at(motion.end()).heading - heading_of(:east)).cos() > 0.999
}
