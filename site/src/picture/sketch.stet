// The picture of a draft, in which everyone stays where they're put.
import ../rules/plan { Plan }
import ./brush { Pen }
import ./figures { paint_animal, paint_fish }
import ./geometry { center_of, heading_of }
import ./trip { Pose }

pub fn paint_creatures(pen: Pen, plan: Plan) {
  for square in plan.fish() {
    paint_fish(pen, Pose { position: center_of(square), heading: heading_of(:east) }, 0.0)
  }

  for animal in plan.animals() {
    pose = Pose { position: center_of(animal.square), heading: heading_of(animal.facing) }
    paint_animal(pen, animal.species, pose, 0.0)
  }
}
