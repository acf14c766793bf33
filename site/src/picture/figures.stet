// Puts an animal or a fish together, in the pose that it has at one moment.
import browser
import vectors { vec2 }
import ../rules/animals { Species }
import ./brush { Pen, dot, fill, line, mirrored, oval, placed, shape, stroke }
import ./coats { paint_body, paint_head }
import ./trip { Pose }

// A body is an oval, whose middle is `middle` units ahead of the middle of its square.
data Build { middle: F64, across: F64, along: F64, color: Literal, tail_color: Literal }

fn Build.new(middle: F64, across: F64, along: F64, color: Literal, tail_color: Literal) -> Build {
  Build { middle, across, along, color, tail_color }
}

fn build_of(species: Species) -> Build {
  match species {
    :elephant => Build(-12.0, 32.0, 34.0, "#949aac", "#565b6b")
    :rhino => Build(-11.0, 27.0, 33.0, "#a89b8f", "#5f544b")
    :giraffe => Build(-22.0, 18.0, 23.0, "#f3c25a", "#5d3418")
    :zebra => Build(-12.0, 19.0, 29.0, "#fbf8f0", "#2b211d")
    :lion => Build(-11.0, 17.0, 28.0, "#e3aa50", "#a04a1c")
    :warthog => Build(4.0, 17.0, 24.0, "#86665c", "#3f2b25")
    :hyena => Build(2.0, 15.0, 25.0, "#b8a075", "#4f3d2a")
    :gazelle => Build(5.0, 12.0, 21.0, "#db863c", "#2b211d")
  }
}

// `time` is in seconds, and sets how far it is through a stride, a sip or a swish of its tail.
pub fn paint_animal(pen: Pen, species: Species, pose: Pose, time: F64) {
  build = build_of(species)
  body = oval(0.0, build.middle, build.across, build.along)
  stride = if pose.is_moving { (time * 22.0).sin() } else { 0.0 }
  placed(
    pen,
    pose.position + vec2(6.0, 8.0),
    pose.heading,
    () => fill(pen, body, "rgb(70 44 20 / 0.26)"),
  )
  placed(pen, pose.position, pose.heading + stride * 0.05, () => {
    paint_feet(pen, build, stride)
    paint_tail(pen, build, (time * 2.3).sin())
    shape(pen, body, build.color)
    pen.save()
    pen.clip(Path2D(body), :nonzero)
    paint_body(pen, species)
    pen.restore()
    pen.translate(0, if pose.is_moving { -4.0 } else { (time * 3.0).sin() * 1.3 })
    paint_head(pen, species)
  })
}

fn paint_feet(pen: Pen, build: Build, stride: F64) {
  radius = build.across * 0.2 + 1.5
  for (flank, end) in [(-1.0, -1.0), (1.0, -1.0), (-1.0, 1.0), (1.0, 1.0)] {
    y = build.middle + end * build.along * 0.62 + stride * flank * end * 7.0
    dot(pen, flank * build.across * 0.8, y, radius, build.tail_color)
  }
}

fn paint_tail(pen: Pen, build: Build, swish: F64) {
  rump = build.middle - build.along
  length = build.along * 0.4
  line(pen, "M0 {rump + 2.0} q0 {-length} {swish * length} {-length}", build.tail_color, 2.6)
  dot(pen, swish * length, rump - length, 3.4, build.tail_color)
}

// An animal's head, upright and `size` units across, with its middle at the origin.
pub fn paint_face(pen: Pen, species: Species, size: F64) {
  (middle, span) = match species {
    :elephant => (34.0, 104.0)
    :rhino => (36.0, 94.0)
    :lion => (31.0, 78.0)
    :giraffe => (49.0, 62.0)
    else => (40.0, 68.0)
  }

  pen.scale(size / span, size / span)
  pen.translate(0, -middle)
  paint_head(pen, species)
}

// A browser that has lost its GPU wipes the canvas, and then it's painted again.
pub fn show_portrait(canvas: HTMLCanvasElement, species: Species) {
  paint_portrait(canvas, species)
  canvas.on_contextrestored(_ => paint_portrait(canvas, species))
}

fn paint_portrait(canvas: HTMLCanvasElement, species: Species) {
  pen = canvas.get_context("2d") else return
  size = F64(canvas.width)
  placed(pen, vec2(size, size) / 2.0, 0.0, () => paint_face(pen, species, size))
}

// Rings spread from the muzzle of an animal that's drinking.
pub fn paint_ripples(pen: Pen, pose: Pose, time: F64) {
  placed(pen, pose.position, pose.heading, () => {
    for delay in [0.0, 0.5] {
      age = (time * 0.45 + delay).floor_mod(1.0)
      ring = Path2D()
      ring.arc(0, 66, 8.0 + age * 26.0, 0.0, 3.14)
      stroke(pen, ring, "rgb(255 255 255 / {0.75 * (1.0 - age)})", 2.2)
    }
  })
}

pub fn paint_fish(pen: Pen, pose: Pose, time: F64) {
  wag = (time * if pose.is_moving { 20.0 } else { 5.0 }).sin()
  placed(pen, pose.position, pose.heading + wag * 0.06, () => {
    placed(
      pen,
      vec2(0.0, -12.0),
      wag * 0.35,
      () => fill(pen, "M0 3 Q-10 -6 -11 -16 L0 -10 L11 -16 Q10 -6 0 3Z", "#ffb067"),
    )
    mirrored(pen, () => fill(pen, "M6 9 Q17 6 17 -2 Q10 -1 6 3Z", "#ffb067"))
    shape(pen, "M0 23 C14 18 10 -2 0 -16 C-10 -2 -14 18 0 23Z", "#f9772f")
    fill(pen, oval(0.0, 3.0, 4.0, 6.0), "#fff1dc")
    mirrored(pen, () => dot(pen, 4.6, 15.0, 1.8, "#2b211d"))
  })
}
