// Each find as it really looks, drawn within 30 units of the origin.
import ../rules/finds { Find }
import ./ink { Ink, block, circle, oval, sepia }

const white = "#fffcf2"
const gold = "#e3b23c"
const steel = "#b9c2ca"
const red = "#c8372d"

pub fn draw(quill: Ink, find: Find) {
  match find {
    :house_key => house_key(quill)
    :photo_strip => photo_strip(quill)
    :seed_packet => seed_packet(quill)
    :paint_card => paint_card(quill)
    :rental_ad => rental_ad(quill)
    :picture_hook => picture_hook(quill)
    :mug_shard => mug_shard(quill)
    :wedding_ring => quill.cord(gold, 6, oval(0, 0, 18, 16))
    :pebble => pebble(quill)
    :apology => apology(quill)
    :bank_slip => bank_slip(quill)
    :concert_tickets => concert_tickets(quill)
    :scan => scan(quill)
    :bootie => bootie(quill)
    :crib_bolt => crib_bolt(quill)
    :name_list => name_list(quill)
    :train_ticket => train_ticket(quill)
    :safety_pin => safety_pin(quill)
    :coin => coin(quill)
    :button => button(quill)
    :pasta => pasta(quill)
    :jigsaw_piece => jigsaw_piece(quill)
    :die => die(quill)
  }
}

fn house_key(quill: Ink) {
  quill.shape(white, "M-8 -18 l6 -7 l22 3 l-2 12 l-21 -2Z")
  quill.shape(gold, "M-8 2 H24 l3 4 l-5 7 l-4 -4 l-4 5 l-4 -5 l-3 3 l-3 -3 H-8Z")
  quill.cord(gold, 5, circle(-15, 6, 8))
  quill.line("M-16 1 q-6 -18 13 -19")
}

fn photo_strip(quill: Ink) {
  quill.shape(white, block(-11, -27, 22, 54))
  for y in [-24.0, -11.5, 1.0, 13.5] {
    quill.wash("#55606e", block(-8, y, 16, 10.5))
    quill.wash("#e8d5bd", circle(-3.3, y + 5.0, 3) + circle(3.3, y + 6.0, 3))
  }
}

fn seed_packet(quill: Ink) {
  quill.shape("#f2efd0", block(-18, -24, 36, 48))
  quill.shape("#5f9552", block(-18, -24, 36, 9))
  quill.stroke("#5f9552", 2, "M0 21 q0 -12 -7 -20 M0 21 q0 -14 7 -24")
  quill.shape("#e583ad", circle(-7, 3, 6))
  quill.shape("#a585d6", circle(7, -4, 6))
}

fn paint_card(quill: Ink) {
  for i, color in ["#fffbe6", "#fdf0b8", "#fbe383", "#f6cf55", "#eab02c"] {
    quill.shape(color, block(-13, 10.0 * F64(i) - 25.0, 26, 10))
  }

  quill.line("M3 7 l6 6 m0 -6 l-6 6 m-1 -3 h8")
}

fn rental_ad(quill: Ink) {
  quill.shape("#dedbd2", "M-22 -22 l14 2 l10 -3 l20 2 l-2 16 l3 27 l-19 -2 l-11 3 l-15 -2 l2 -20Z")
  quill.stroke("#77736b", 1.5, "M-15 -14 h29 M-15 -9 h22 M-9 0 h18 M-9 5 h14 M-15 16 h29")
  quill.stroke(red, 2.2, oval(0, 2, 17, 9))
}

fn picture_hook(quill: Ink) {
  quill.cord(gold, 5, "M2 -20 V12 a9 9 0 0 1 -18 0 v-4")
  quill.shape(steel, "M-10 -25 L25 4 L-13 -20Z")
  quill.shape(steel, circle(-12, -22, 4))
}

fn mug_shard(quill: Ink) {
  quill.shape(white, "M-20 20 Q-14 -8 12 -26 L10 -4 L21 16 L2 24Z")
  quill.shape("#3f72b8", "M-20 20 Q-14 -8 12 -26 L4 -3 L15 15 L0 18Z")
  quill.stroke("#b7d2f2", 2, "M-12 10 q3 -11 10 -18")
}

fn pebble(quill: Ink) {
  quill.shape("#838a92", oval(0, 3, 24, 18))
  quill.stroke(white, 4, "M2 -12.5 q9 15 1 31")
}

fn apology(quill: Ink) {
  quill.shape("#e9e2cd", "M-21 -14 L22 -21 L25 16 L-19 21Z")
  quill.shape(white, "M-24 -19 L-2 -15 L19 -19 V17 L-2 21 L-24 17Z M-2 -15 V21")
  for y in [-9, -1, 7] {
    quill.stroke("#3f5f9c", 1.2, "M-19 {y} q3 -4 5 0 t5 0 m11 0 q3 -4 5 0 t6 0")
  }
}

fn bank_slip(quill: Ink) {
  quill.shape(white, "M-17 -25 l6 3 l6 -3 l6 3 l6 -3 l6 3 l5 -3 q-3 26 2 48 h-36 q-5 -22 -1 -48Z")
  quill.stroke("#77736b", 1.4, "M-11 -14 h22 M-11 -8 h14")
  quill.stroke(red, 1.4, "M-14 9 h2 M-6 5 h-3 v3 q6 2 0 5")
  for x in [-1.0, 5.5, 12.0] { quill.stroke(red, 1.4, oval(x, 9, 2, 4)) }
}

fn concert_tickets(quill: Ink) {
  for y in [-19, 0] {
    quill.shape(red, "M-24 {y} h48 v6 a3 3 0 0 0 0 7 v6 h-48 v-6 a3 3 0 0 0 0 -7Z")
    quill.stroke(white, 1.6, "M-9 {y + 13} a2 2 0 1 1 0 -0.5 v-8 l4 2 M2 {y + 7} h14 m-14 5 h10")
  }
}

fn scan(quill: Ink) {
  quill.shape(white, block(-25, -20, 50, 40))
  quill.wash("#1d1d24", block(-22, -17, 44, 34))
  quill.wash("#77777f", "M-4 -15 h8 L19 8 Q0 22 -19 8Z")
  quill.wash("#26262e", oval(0, 4, 10, 7))
  quill.wash("#dcdce0", circle(-4, 3, 3.2) + oval(2, 6, 5, 2.8))
}

fn bootie(quill: Ink) {
  quill.shape("#f6d55f", "M-20 -14 H2 V0 q22 0 22 12 q0 9 -14 9 h-22 q-12 0 -8 -18Z")
  quill.shape("#fae69b", block(-23, -22, 28, 10, round: 4))
  quill.stroke(
    "#b58a1f",
    1.2,
    "M-16 -6 l3 4 l3 -4 l3 4 l3 -4 M-16 9 l3 4 l3 -4 l3 4 l3 -4 m8 0 l3 4 l3 -4",
  )
  quill.stroke("#d9ae2c", 2, "M5 -18 q14 -8 12 2 t10 2")
}

fn crib_bolt(quill: Ink) {
  quill.shape(steel, block(-16, -6, 41, 12, round: 2))
  quill.shape("#939ea8", block(-25, -13, 11, 26, round: 3))
  for x in -6..22 by 5 { quill.line("M{x} -7 l3 14") }
}

fn name_list(quill: Ink) {
  quill.shape("#fdf6c9", block(-17, -26, 34, 52))
  for y in [-19, -11, -3, 5, 17] {
    quill.stroke("#3f5f9c", 1.2, "M-10 {y} q2 -5 4 0 t4 0 t4 0 t5 0")
  }

  quill.line("M-13 -18 l24 -2 M-13 -11 h22 M-13 -2 l25 -2 M-13 5 h22")
}

fn train_ticket(quill: Ink) {
  quill.shape("#ec8330", block(-26, -17, 52, 34, round: 4))
  quill.shape("#f7f3d6", block(-26, -9, 52, 18))
  quill.line("M-16 0 H16 l-6 -4 m6 4 l-6 4")
}

fn safety_pin(quill: Ink) {
  quill.cord(steel, 1.6, "M18 17 H-18 a5 5 0 1 1 4 -2 a5 5 0 0 1 -7 -7 L14 -22")
  quill.shape(steel, "M12 20 h9 a7 7 0 0 0 0 -14 h-7 l4 6 h-6Z")
}

fn coin(quill: Ink) {
  quill.shape("#cf8a4e", circle(0, 0, 22))
  quill.line(circle(0, 0, 18))
  quill.shape(
    "#e6ad76",
    "M-7 13 l2 -7 q-5 -4 -3 -11 v-7 l4 3 l3 -4 l3 4 l4 -3 v8 l4 6 h-3 v5 h-4 l1 6Z",
  )
}

fn button(quill: Ink) {
  quill.shape("#4e8a72", circle(0, 0, 22))
  quill.shape("#69a78d", circle(0, 0, 16))
  for x in [-5.0, 5.0] { quill.wash(sepia, circle(x, -5, 2.6) + circle(x, 5, 2.6)) }
}

fn pasta(quill: Ink) {
  wing = "M0 -5 L22 -17 l3 6 l-3 4 l4 5 l-4 4 l4 5 l-4 4 l1 6 L0 5Z M4 -2 l9 -4 M4 2 l9 4"
  for turns in [0.0, 0.5] {
    quill.at(0, 0, () => quill.shape("#efcf7d", wing), turns: turns)
  }
}

fn jigsaw_piece(quill: Ink) {
  quill.shape(
    "#7db8e8",
    "M-16 -15 h12 a6 6 0 1 1 8 0 h12 v11 a6 6 0 1 0 0 8 v11 h-12 a6 6 0 1 1 -8 0 h-12 v-11 "
      + "a6 6 0 1 0 0 -8Z",
  )
}

fn die(quill: Ink) {
  quill.shape(white, block(-19, -19, 38, 38, round: 7))
  for x in [-10.0, 0.0, 10.0] { quill.wash(sepia, circle(x, x, 3.4) + circle(x, -x, 3.4)) }
}
