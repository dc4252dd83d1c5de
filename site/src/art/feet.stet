// All that the robot ever sees of a giant. Each foot stands on the origin, with its toes to the
// left.
import ../rules/giants { Giant }
import ./ink { Ink, block, circle }

const white = "#f4eedd"

pub fn draw(quill: Ink, giant: Giant) {
  match giant {
    :boots => boot(quill, giant.color)
    :slippers => slipper(quill, giant.color)
    :socks => sock(quill, giant.color)
    :sneakers => sneaker(quill, giant.color)
  }
}

fn boot(quill: Ink, color: Str) {
  quill.shape(color, "M36 -10 V-84 H-8 q0 36 -26 42 q-26 2 -24 32Z")
  quill.shape("#3a2c22", "M-60 -13 H38 V0 H10 v-5 H-6 v5 H-60Z")
  quill.stroke("#e3b23c", 2.5, "M-8 -70 h12 M-11 -59 l12 4 M-18 -49 l10 7")
  trouser_leg(quill, "#3f5675")
}

fn slipper(quill: Ink, color: Str) {
  quill.shape("#d8d2c6", "M34 -6 q6 -20 -4 -40 V-90 H-2 q2 44 -20 56 v28Z")
  quill.shape(color, "M-58 0 q-8 -36 40 -40 q14 10 16 30 H36 V0Z")
  quill.shape("#e9d5f5", circle(-34, -40, 11))
  trouser_leg(quill, "#9b8fb5")
}

fn sock(quill: Ink, color: Str) {
  quill.shape(color, "M22 0 q20 -4 9 -40 V-90 H-3 q4 48 -18 58 q-38 10 -35 24 q0 8 16 8Z")
  quill.stroke(
    white,
    5,
    "M0 -68 H28 M-2 -54 L28 -50 M-9 -40 L22 -24 M-22 -28 L-6 -4 M-38 -22 l7 18",
  )
  trouser_leg(quill, "#5b5f66")
}

fn sneaker(quill: Ink, color: Str) {
  quill.shape(white, block(0, -90, 30, 50))
  quill.shape(color, "M36 -10 q4 -26 -3 -46 q-18 10 -36 -4 q-14 24 -40 28 q-16 4 -15 22Z")
  quill.shape(white, block(-60, -12, 98, 12, round: 5) + circle(20, -32, 6))
  quill.stroke(white, 2.5, "M-9 -50 l9 6 M-17 -43 l8 7 M-26 -37 l7 7")
  trouser_leg(quill, "#6f7449")
}

fn trouser_leg(quill: Ink, color: Str) {
  quill.shape(color, "M-10 -84 L-18 -260 H46 L39 -84Z")
  quill.shape(color, block(-13, -92, 55, 14, round: 4))
}
