// The cat, a ginger tabby. Each pose rests on the origin, and is about 100 units across.
import browser
import ./ink { Ink, circle, oval }
import ./layout { Point }

const ginger = "#e08a36"
const stripe = "#a8541c"
const cream = "#fbeed2"
const pink = "#e79a9a"

// Draws at the chart's scale, with lines as heavy as its others.
pub fn on_chart(quill: Ink, at: Point, draw: fn(), scale: F64 = 0.56) {
  quill.at(at.x, at.y, () => {
    quill.pen.line_width = 1.3 / scale
    draw()
  }, scale: scale)
}

// The lair, as a cushion with a paw print on it.
pub fn draw_cushion(quill: Ink) {
  for side in [-1, 1] { quill.cord("#e3b23c", 3, "M{52 * side} 6 l{9 * side} 7") }
  quill.shape("#3f5f9c", "M-52 6 q-8 -20 12 -24 q40 -8 80 0 q20 4 12 24 q-52 16 -104 0Z")
  quill.wash("#6b8bc4", oval(0, -7, 38, 10))
  quill.wash(cream, oval(0, -3, 8, 4))
  for (x, y) in [(-14.0, -7.0), (-5.0, -11.5), (5.0, -11.5), (14.0, -7.0)] {
    quill.wash(cream, oval(x, y, 3.6, 2.6))
  }
}

// `swish` is how far the tail has swung, from -1 to 1.
pub fn draw_lying(quill: Ink, swish: F64) {
  quill.at(-36, -12, () => tail(quill), turns: 0.03 * swish)
  quill.shape(ginger, "M-34 0 q-16 -4 -12 -24 q6 -24 38 -22 q42 0 46 30 q0 16 -14 16Z")
  quill.stroke(stripe, 4, "M-32 -36 q7 6 6 15 M-19 -42 q7 8 5 18 M-6 -44 q5 6 4 14")
  quill.line("M-38 -14 q20 -12 24 13")
  paws(quill, 20)
  quill.at(20, -36, () => head(quill))
}

pub fn draw_sitting(quill: Ink, swish: F64) {
  quill.at(-24, -8, () => tail(quill), turns: 0.03 * swish)
  quill.shape(ginger, "M-22 0 q-16 -4 -10 -26 q6 -18 20 -34 h32 q10 26 8 60Z")
  quill.wash(cream, "M-4 -54 h22 q4 22 -9 36 q-14 -14 -13 -36Z")
  quill.stroke(stripe, 4, "M-19 -46 q6 1 10 6 M-26 -35 q8 1 13 7 M-30 -22 q6 0 10 4")
  quill.line("M-16 -20 q12 4 12 18 M10 -18 v12")
  paws(quill, 10)
  quill.at(7, -68, () => head(quill))
}

// Its hind feet are on the origin, and its forepaws are up on something to the left.
pub fn draw_climbing(quill: Ink) {
  quill.at(12, -34, () => {
    quill.pen.scale(-1, 1)
    tail(quill)
  }, turns: -0.08)

  quill.cord(ginger, 11, "M-40 -72 L-58 -48")
  quill.shape(
    ginger,
    "M-12 -2 q-14 -14 -12 -34 q-24 -14 -26 -40 l26 -18 q44 22 46 62 q0 24 -14 30Z",
  )
  quill.stroke(stripe, 4, "M-8 -80 q-2 8 -9 12 M5 -67 q-3 8 -11 11 M15 -51 q-5 7 -12 8")
  quill.line("M-12 -34 q16 -12 22 8")
  quill.cord(ginger, 11, "M-30 -68 L-42 -46")
  quill.shape(cream, oval(-61, -44, 9, 5.5) + oval(-44, -42, 9, 5.5) + oval(-6, -3, 14, 6))
  quill.at(-44, -92, () => head(quill), turns: -0.03)
}

// It curls like a tentacle.
fn tail(quill: Ink) {
  quill.cord(ginger, 9, "M0 0 c-30 0 -14 -30 -16 -46 c-2 -18 -22 -12 -17 -1")
  quill.stroke(stripe, 3, "M-20 -12 l7 -2 M-20 -25 h7 M-19 -38 h7 M-22 -50 l4 -5")
}

fn paws(quill: Ink, x: F64) {
  for paw in [x - 9.0, x + 9.0] {
    quill.shape(cream, oval(paw, -4, 9, 5.5))
    quill.line("M{paw - 2.5} 1 v-3 m5 3 v-3")
  }
}

// From the front, around the origin.
fn head(quill: Ink) {
  quill.shape(
    ginger,
    "M-24 -8 L-24 -34 L-8 -20 q8 -2 16 0 L24 -34 L24 -8 q10 28 -24 29 q-34 -1 -24 -29Z",
  )
  quill.wash(pink, "M-21 -27 l9 8 l-9 6Z M21 -27 l-9 8 l9 6Z")
  quill.stroke(stripe, 2.5, "M0 -18 v8 M-6 -17 l1 5 M6 -17 l-1 5")
  quill.wash(cream, circle(-6, 11, 8) + circle(6, 11, 8))
  for side in [-1.0, 1.0] {
    quill.shape("#cfe86a", oval(11.0 * side, -2, 6.5, 5.5))
    quill.wash("#1d1620", oval(11.0 * side, -2, 2, 5))
    quill.line("M0 8 q{side} 7 {7.0 * side} 5")
    quill.stroke(
      cream,
      1.3,
      "M{13.0 * side} 9 l{25.0 * side} -5 M{13.0 * side} 12 l{25.0 * side} 3",
    )
  }

  quill.shape(pink, "M-3.5 4 h7 L0 8Z")
}
