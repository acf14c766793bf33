// Paints one frame of the oasis.
import ../rules/oasis { Oasis }
import ./backdrop { Backdrop }
import ./easel { Easel }
import ./figures { Pose, paint_animal, paint_fish, paint_ripples }
import ./geometry { center_of }

pub fn paint_scene(edit easel: Easel, oasis: Oasis, time: F64) {
  pen = easel.begin_frame(Backdrop.of(oasis.terrain))
  for index, square in oasis.fish {
    paint_fish(pen, Pose { position: center_of(square), heading: F64(index) }, time)
  }

  for index, animal in oasis.animals {
    // Each keeps its own time, so that they don't all sip together.
    own_time = time + F64(index) * 1.7
    paint_ripples(pen, Pose.of(animal), own_time)
    paint_animal(pen, animal.species, Pose.of(animal), own_time)
  }
}
