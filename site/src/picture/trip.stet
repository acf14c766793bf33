// One creature's way from where it was to where it is now, spread out over time.
import ./geometry { Point, ease, heading_along, turned }

pub data Pose { position: Point, heading: F64, is_moving: Bool = false }

// `route` has at least one point. Times are in seconds from the start of the week.
pub data Trip { route: List<Point>, first_heading: F64, last_heading: F64, start: F64 }

pub fn Trip.end(self) -> F64 { @start + min(0.35 + 0.2 * F64(@route.size - 1), 1.6) }

pub fn Trip.pose_at(self, time: F64) -> Pose {
  share = ((time - @start) / (@end() - @start)).clamp(0.0, 1.0)
  if @route.size == 1 {
    return Pose {
      position: @route[0],
      heading: turned(@first_heading, @last_heading, ease(0.0, 1.0, share)),
    }
  }

  // It looks a little way ahead and behind, which rounds off the corners of its route.
  steps = ease(0.0, 1.0, share) * F64(@route.size - 1)
  onward = heading_along(@point_after(steps + 0.3) - @point_after(steps - 0.3))
  setting_off = turned(@first_heading, onward, ease(0.0, 0.3, share))
  Pose {
    position: @point_after(steps),
    heading: turned(setting_off, @last_heading, ease(0.65, 1.0, share)),
    is_moving: 0.0 < share < 1.0,
  }
}

fn Trip.point_after(self, steps: F64) -> Point {
  last = @route.size - 1
  index = steps.floor().to_int_clamped(0, last - 1)
  @route[index].mix(@route[index + 1], (steps - F64(index)).clamp(0.0, 1.0))
}
