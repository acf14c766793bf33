// What each species looks like from above. An animal stands at the origin and faces down the
// picture, with its muzzle over the water's edge, which is 50 units away.
import ../rules/animals { Species }
import ./brush { Pen, dot, fill, line, mirrored, oval, shape }

const dark = "#2b211d"
const ivory = "#fff7e2"

const giraffe_patches = [
  (-13, -42), (1, -43), (-18, -29), (-5, -31), (8, -30), (-12, -18), (2, -18), (-5, -7),
]

const hyena_spots = [(5.0, -19.0), (10.0, -10.0), (3.0, -7.0), (9.0, 1.0), (3.0, 7.0), (11.0, 11.0)]

// Paints the markings on an animal's back.
pub fn paint_body(pen: Pen, species: Species) {
  match species {
    :elephant => line(pen, "M-20 -26 q20 -9 40 0 M-24 -14 q24 -9 48 0", "#7b8194", 2.0)
    :rhino => line(pen, "M-23 -26 q23 9 46 0 M-26 -3 q26 9 52 0", "#87796e", 2.5)
    :giraffe => for (x, y) in giraffe_patches {
      fill(pen, "M{x} {y} l5 -3 l5 4 l-1 7 l-7 1Z", "#a95f26")
    }
    :zebra => for y in [-36, -26, -16, -6, 4] {
      line(pen, "M-20 {y - 5} Q-8 {y - 3} 0 {y + 3} Q8 {y - 3} 20 {y - 5}", dark, 4.5)
    }
    :lion => fill(pen, oval(0.0, -14.0, 8.0, 22.0), "#d29540")
    :warthog => line(pen, "M0 -16 v34 M-4 -8 l4 6 l4 -6 M-5 2 l5 7 l5 -7", "#3f2b25", 3.5)
    :hyena => mirrored(pen, () => for (x, y) in hyena_spots { dot(pen, x, y, 2.5, "#4f3d2a") })
    :gazelle => {
      fill(pen, oval(0.0, -15.0, 9.0, 7.0), ivory)
      mirrored(pen, () => line(pen, "M11 -6 q2 10 -1 20", dark, 3.0))
    }
  }
}

pub fn paint_head(pen: Pen, species: Species) {
  match species {
    :elephant => elephant(pen)
    :rhino => rhino(pen)
    :giraffe => giraffe(pen)
    :zebra => zebra(pen)
    :lion => lion(pen)
    :warthog => warthog(pen)
    :hyena => hyena(pen)
    :gazelle => gazelle(pen)
  }
}

fn eyes(pen: Pen, x: F64, y: F64) {
  mirrored(pen, () => {
    dot(pen, x, y, 2.9, dark)
    dot(pen, x + 0.8, y - 0.9, 0.9, "white")
  })
}

fn elephant(pen: Pen) {
  mirrored(pen, () => {
    shape(pen, "M10 10 C22 -8 50 -4 47 19 C45 40 26 45 12 32Z", "#a3a9ba")
    fill(pen, "M18 13 C26 2 42 5 40 19 C39 32 28 36 19 29Z", "#cfaab0")
    shape(pen, "M8 38 L16 35 Q21 50 15 62 Q13 48 8 38Z", ivory)
  })

  shape(
    pen,
    "M-9 40 C-28 32 -22 2 0 2 C22 2 28 32 9 40 Q7 58 6 72 Q0 78 -6 72 Q-7 58 -9 40Z",
    "#a9afc0",
  )
  line(pen, "M-5 46 q5 3 10 0 M-4 54 q4 3 8 0 M-4 62 q4 2 8 0", "#7b8194", 1.6)
  eyes(pen, 10.0, 26.0)
}

fn rhino(pen: Pen) {
  mirrored(pen, () => {
    shape(pen, "M9 14 Q12 -1 26 -3 Q28 12 17 19Z", "#b5a79a")
    fill(pen, "M15 12 Q17 4 23 2 Q23 10 18 14Z", "#8d6f69")
  })

  shape(pen, "M-18 17 Q0 3 18 17 Q21 34 16 50 Q0 66 -16 50 Q-21 34 -18 17Z", "#bbaea1")
  shape(pen, "M-5 32 Q0 27 5 32 Q4 39 0 44 Q-4 39 -5 32Z", ivory)
  shape(pen, "M-8 50 Q0 42 8 50 Q6 66 0 79 Q-6 66 -8 50Z", ivory)
  eyes(pen, 12.0, 29.0)
}

fn giraffe(pen: Pen) {
  shape(pen, "M-8 -6 Q0 -12 8 -6 L6 42 H-6Z", "#f3c25a")
  for y in [-4, 7, 18] { fill(pen, "M-4 {y} l5 -2 l4 4 l-2 5 l-6 0Z", "#a95f26") }
  mirrored(pen, () => {
    shape(pen, "M8 41 Q17 32 25 36 Q21 46 10 47Z", "#f3c25a")
    line(pen, "M4 39 L8 29", "#a95f26", 3.5)
    dot(pen, 8.0, 28.0, 3.6, "#5d3418")
  })

  shape(pen, "M-12 44 Q0 29 12 44 Q12 56 9 66 Q0 76 -9 66 Q-12 56 -12 44Z", "#f7cf72")
  fill(pen, oval(0.0, 64.0, 8.5, 7.0), "#c98a4b")
  mirrored(pen, () => dot(pen, 3.2, 65.0, 1.3, dark))
  eyes(pen, 7.0, 49.0)
}

fn zebra(pen: Pen) {
  shape(pen, "M-11 8 Q0 2 11 8 L9 30 H-9Z", "#fbf8f0")
  line(pen, "M-9 11 l9 4 l9 -4 M-8 19 l8 4 l8 -4", dark, 3.0)
  mirrored(pen, () => {
    shape(pen, "M6 28 Q9 15 20 13 Q22 26 13 33Z", "#fbf8f0")
    fill(pen, "M12 26 Q13 19 18 17 Q18 24 14 28Z", dark)
  })

  shape(pen, "M-14 33 Q0 17 14 33 Q14 48 10 61 Q0 72 -10 61 Q-14 48 -14 33Z", "#fbf8f0")
  line(pen, "M0 8 V30", dark, 5.5)
  line(pen, "M-8 31 l8 5 l8 -5 M-10 48 q10 4 20 0 M0 40 v5", dark, 2.4)
  fill(pen, oval(0.0, 60.0, 10.0, 7.5), dark)
  eyes(pen, 8.0, 40.0)
}

fn lion(pen: Pen) {
  shape(
    pen,
    "M0 3 Q12 -3 18 7 Q31 7 29 21 Q38 30 29 40 Q30 54 16 54 Q10 65 0 59 Q-10 65 -16 54 Q-30 54 -29 40 Q-38 30 -29 21 Q-31 7 -18 7 Q-12 -3 0 3Z",
    "#a04a1c",
  )
  mirrored(pen, () => {
    shape(pen, oval(14.0, 20.0, 6.0, 6.0), "#edb65c")
    dot(pen, 14.0, 20.0, 3.0, "#a04a1c")
  })

  shape(pen, oval(0.0, 37.0, 17.0, 19.0), "#f0bd63")
  fill(pen, oval(0.0, 54.0, 4.0, 7.0), "#e8747c")
  mirrored(pen, () => fill(pen, oval(5.0, 48.0, 7.0, 6.0), ivory))
  fill(pen, "M-5 41 H5 L0 48Z", "#5d3418")
  eyes(pen, 7.5, 34.0)
}

fn warthog(pen: Pen) {
  mirrored(pen, () => {
    shape(pen, "M8 26 Q14 15 25 16 Q24 28 14 32Z", "#94736a")
    shape(pen, "M8 50 Q22 52 23 37 Q31 58 8 58Z", ivory)
  })

  shape(pen, "M-15 30 Q0 16 15 30 Q17 42 11 56 H-11 Q-17 42 -15 30Z", "#9c7b70")
  line(pen, "M-4 20 l3 9 M4 20 l-3 9", "#3f2b25", 3.0)
  shape(pen, oval(0.0, 57.0, 10.5, 7.0), "#dba39a")
  mirrored(pen, () => dot(pen, 3.8, 57.0, 1.9, "#6b3f3a"))
  eyes(pen, 7.5, 37.0)
}

fn hyena(pen: Pen) {
  mirrored(pen, () => {
    shape(pen, oval(13.0, 24.0, 7.5, 8.5), "#b8a075")
    fill(pen, oval(13.0, 24.0, 4.0, 5.0), "#4f3d2a")
  })

  shape(pen, "M-14 34 Q0 19 14 34 Q16 46 8 58 Q0 66 -8 58 Q-16 46 -14 34Z", "#cab488")
  line(pen, "M0 12 V29", "#4f3d2a", 4.5)
  fill(pen, oval(0.0, 53.0, 7.5, 9.0), "#5c4833")
  fill(pen, oval(0.0, 57.0, 4.2, 3.2), dark)
  eyes(pen, 7.0, 40.0)
}

fn gazelle(pen: Pen) {
  shape(pen, "M-5 20 Q0 16 5 20 V40 H-5Z", "#e0914a")
  mirrored(pen, () => shape(pen, "M7 40 Q15 33 23 36 Q18 45 9 45Z", "#f2c794"))
  shape(pen, "M-10 42 Q0 30 10 42 Q9 54 4 63 Q0 66 -4 63 Q-9 54 -10 42Z", "#eaa560")
  mirrored(pen, () => {
    line(pen, "M4 38 C6 28 17 27 13 12", dark, 3.2)
    line(pen, "M4.5 44 L2.8 58", ivory, 2.2)
  })

  dot(pen, 0.0, 62.0, 2.8, dark)
  eyes(pen, 6.0, 46.0)
}
