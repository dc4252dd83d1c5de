// Each place as the robot imagines it, drawn around the origin.
import ../rules/geography { Place }
import ./ink { Ink, block, circle, sepia }

const sand = "#e3c888"
const ivory = "#faf3df"
const rust = "#b5533a"
const shadow = "#3d2c1e38"

pub fn draw(quill: Ink, place: Place) {
  match place {
    :dock => lighthouse(quill)
    :shoes => fleet(quill)
    :doormat => cliff(quill)
    :plant => tree(quill)
    :sofa => cavern(quill)
    :rug => steppe(quill)
    :dining_table => pillars(quill)
    :fridge => glacier(quill)
    :bed => night(quill)
    :laundry => dunes(quill)
    :bath => leviathan(quill)
    :desk => marsh(quill)
    :boxes => mountains(quill)
  }
}

fn island(quill: Ink, color: Str) {
  quill.shape(
    color,
    "M-60 22 q2 -15 26 -16 q36 -9 68 0 q24 2 26 15 q-8 12 -40 10 q-22 5 -44 0 q-30 2 -36 -9Z",
  )
}

fn lighthouse(quill: Ink) {
  quill.wash("#f9e27db0", "M0 -24 L-52 -36 v22Z M0 -24 L52 -36 v22Z")
  quill.shape(sand, "M-36 28 q6 -13 22 -12 h28 q16 0 22 12 q-36 8 -72 0Z")
  quill.shape(ivory, "M-12 23 L-7 -17 H7 L12 23 q-12 4 -24 0Z")
  quill.shape(rust, "M-10.6 12 L-9.5 3 H9.5 L10.6 12Z M-8.4 -5 L-7.6 -12 H7.6 L8.4 -5Z")
  quill.shape("#8fe08a", block(-6, -29, 12, 12))
  quill.shape(rust, "M-10 -29 L0 -38 L10 -29Z")
}

fn fleet(quill: Ink) {
  for (x, y, size, hull) in [(-22.0, 8.0, 0.85, "#46658c"), (18.0, 18.0, 1.0, "#96592b")] {
    quill.at(x, y, () => ship(quill, hull), scale: size)
  }
}

fn ship(quill: Ink, hull: Str) {
  quill.line("M-8 -8 V-48 L24 -2")
  quill.shape(ivory, "M-20 -42 h24 q8 13 0 26 h-24 q7 -13 0 -26Z")
  quill.shape(rust, "M-8 -48 v-7 l13 3Z")
  quill.shape(hull, "M-26 -11 q12 6 23 -1 q9 8 23 9 q9 3 7 10 h-52Z")
  quill.shape(ivory, block(-27, 6, 55, 4, round: 2))
  quill.line("M2 -8 l-3 4 M8 -5 l-3 4")
}

fn cliff(quill: Ink) {
  quill.shape("#2a2830", "M-32 -18 L-30 12 L-20 22 L-10 17 L0 31 L12 18 L22 24 L33 8 L35 -20Z")
  quill.shape("#56535f", "M-32 -18 L-18 -31 L8 -28 L24 -33 L35 -20 L20 -11 L2 -14 L-14 -9Z")
  quill.stroke("#8b8798", 1, "M-22 -9 v20 M-13 -4 v13 M1 -8 v27 M11 -7 v14 M20 -6 v22 M28 -10 v13")
}

fn tree(quill: Ink) {
  quill.at(0, 8, () => island(quill, sand), scale: 0.72)
  quill.cord("#8a6238", 4, "M0 2 q-7 -22 1 -42")
  for turns in [-0.33, 0.33, -0.2, 0.2, -0.07, 0.07] {
    quill.at(
      1,
      -38,
      () => quill.shape("#5f9552", "M0 0 q-17 -20 0 -42 q17 22 0 42 v-32"),
      turns: turns,
    )
  }

  quill.shape(rust, "M-14 24 L-18 4 v-9 h7 v4 h7 v-4 h8 v4 h7 v-4 h7 v9 L14 24Z")
  quill.shape(sepia, "M-4 24 v-8 q4 -6 8 0 v8Z")
}

fn cavern(quill: Ink) {
  island(quill, sand)
  quill.shape("#8b4560", "M-48 0 q-8 -36 16 -36 q12 -3 16 5 q16 -14 32 0 q6 -8 18 -5 q22 2 14 36Z")
  quill.line("M-16 -31 v20 M16 -31 v20")
  quill.shape("#a85c76", "M-56 23 q-12 -40 4 -40 q9 0 11 8 q41 -8 82 0 q2 -8 11 -8 q16 0 4 40Z")
  quill.shape(
    "#241823",
    "M-36 24 q2 -18 14 -20 l4 8 l5 -10 h10 l4 11 l5 -11 l9 1 l4 7 l4 -6 q11 3 13 20Z",
  )
  quill.wash("#f9e27d", circle(-13, 17, 1.5) + circle(-7, 17, 1.5))
}

fn steppe(quill: Ink) {
  for i in 0..8 {
    (x, y) = (-2.2 * F64(i), -22.0 + 6.8 * F64(i))
    quill.line("M{x - 40.0} {y} l-8 1 M{x + 56.0} {y} l8 1")
  }

  quill.shape("#d4a348", "M-40 -24 q24 -9 48 -1 t48 0 L40 27 q-24 8 -48 0 t-48 1Z")
  quill.shape(rust, "M4 -14 L30 1 L-4 17 L-30 1Z")
  quill.shape(ivory, "M2 -5 L12 1 L-2 8 L-12 1Z")
  for (x, y) in [(-30, -13), (38, -10), (-40, 17), (26, 21)] {
    quill.line("M{x} {y} l-4 -6 m4 6 v-8 m0 8 l4 -6")
  }
}

fn pillars(quill: Ink) {
  island(quill, sand)
  for (x, foot) in [(-14.0, 12.0), (38.0, 14.0), (-38.0, 23.0), (14.0, 26.0)] {
    quill.shape(ivory, block(x - 6.0, -26, 12, foot + 26.0))
    quill.wash(shadow, block(x + 2.0, -26, 4, foot + 26.0))
    quill.shape(ivory, block(x - 9.0, foot - 4.0, 18, 5))
  }

  quill.shape(
    "#ffffff",
    "M-48 -20 c-14 -2 -10 -15 2 -13 q8 -12 22 -5 q14 -9 27 -1 q14 -7 24 1 q16 -4 20 6 c14 0 14 13 0 13 q-12 6 -22 0 q-14 7 -26 0 q-12 6 -24 0 q-12 5 -23 -1Z",
  )
}

fn glacier(quill: Ink) {
  quill.shape("#d9edf0", "M-50 24 l10 -14 h78 l12 13 l-22 8 h-54Z")
  quill.shape("#b4dae6", "M-40 20 l7 -30 l12 8 v22Z M20 20 v-30 l11 -7 l9 37Z")
  quill.shape("#fbfeff", "M-22 25 V-28 l10 -10 l9 5 l12 -8 l14 12 V25Z")
  quill.wash("#8cc3d680", "M9 -41 l14 12 V25 h-11Z")
  quill.line("M-22 -10 H23 M-15 -24 v8 M-15 -3 v13")
  quill.line("M36 -34 q6 6 0 12 M43 -38 q10 10 0 20 M-34 -34 q-6 6 0 12 M-41 -38 q-10 10 0 20")
}

fn night(quill: Ink) {
  quill.shape("#8a6238", block(-58, -42, 7, 72, round: 3) + block(51, -28, 7, 58, round: 3))
  quill.shape(ivory, "M-50 -18 q-2 -18 16 -16 q16 0 14 16Z")
  quill.shape(
    "#272e57",
    "M-51 -18 q20 -2 32 -8 q22 -8 38 2 q16 -6 32 2 V22 q-13 9 -26 1 q-13 9 -26 0 q-13 9 -25 0 q-13 8 -25 -1Z",
  )
  quill.shape("#f9e27d", "M6 -16 a15 15 0 1 0 10 25 a13 13 0 0 1 -10 -25Z")
  for (x, y) in [(-38, -6), (-22, 10), (-19, -14), (28, -12), (39, 7), (-41, 12)] {
    quill.wash(ivory, "M{x} {y} l1 3 l3 1 l-3 1 l-1 3 l-1 -3 l-3 -1 l3 -1Z")
  }
}

fn dunes(quill: Ink) {
  quill.shape(ivory, "M4 -18 l4 -22 q2 -6 8 -5 l11 2 q5 7 -3 10 h-6 l-2 16Z")
  quill.stroke(rust, 2, "M7 -28 l9 2")
  quill.shape("#8fa9c4", "M-36 16 Q-10 -6 6 -26 Q26 -8 52 18Z")
  quill.shape("#dc9a88", "M-58 26 Q-40 10 -28 -10 Q-10 10 14 26Z")
  quill.shape(sand, "M-22 30 Q8 18 26 -2 Q42 18 58 27 q-40 8 -80 3Z")
  quill.wash(
    shadow,
    "M26 -2 Q42 18 58 27 l-24 3 q-14 -10 -8 -32Z M-28 -10 Q-16 4 0 16 l-20 10 q-12 -12 -8 -36Z",
  )
  quill.line("M6 -26 q-4 14 4 26")
}

fn leviathan(quill: Ink) {
  quill.stroke("#4f8fa8", 2, "M-28 -18 q0 -26 -16 -20 M-28 -18 q0 -30 14 -22 M-28 -18 v-26")
  quill.shape("#d9ae45", "M-34 18 q0 8 -9 12 h15 l5 -10Z M24 18 q0 8 9 12 h-15 l-5 -10Z")
  quill.shape(
    "#fdfdf8",
    "M-58 0 q-2 -20 28 -19 q36 0 56 12 q16 4 18 -12 q-12 -4 -12 -16 q12 0 17 8 q6 -9 18 -6 q-2 12 -13 14 q0 42 -40 42 h-44 q-26 0 -28 -23Z",
  )
  quill.line("M-57 6 q18 7 32 1 M-42 -5 q4 4 8 0 M-10 10 q8 12 18 2")
}

fn marsh(quill: Ink) {
  island(quill, "#93a565")
  quill.line("M-48 20 v-20 m0 20 l-6 -15 m6 15 l5 -14 M48 22 v-20 m0 20 l6 -14")
  quill.cord("#4a4752", 5, "M38 16 c0 -34 -22 -34 -22 0 M2 16 c0 -20 6 -44 -14 -44")
  quill.cord(ivory, 5, "M24 25 c0 -24 -34 -24 -34 0 M-20 23 c0 -30 -18 -30 -18 -4")
  quill.line("M-28 -32 h-10 M-28 -24 h-10")
  quill.shape("#4a4752", "M-29 -37 h9 q10 2 10 9 t-10 9 h-9Z")
  quill.wash("#f9e27d", circle(-21, -31, 2))
}

fn mountains(quill: Ink) {
  for (x, y, size) in [(0.0, 14.0, 1.25), (-36.0, 27.0, 0.85), (34.0, 30.0, 0.95)] {
    quill.at(x, y, () => peak(quill), scale: size)
  }
}

fn peak(quill: Ink) {
  quill.shape("#d2a062", "M-32 -4 L0 -54 L6 2Z")
  quill.shape("#a4733d", "M6 2 L0 -54 L32 -7Z")
  quill.shape(ivory, "M0 -54 l-10 16 l6 -2 l5 6 l4 -6 l6 2Z")
  quill.line("M-12 -8 v-12 m-3 4 l3 -4 l3 4 M-4 -7 v-12 m-3 4 l3 -4 l3 4")
}
