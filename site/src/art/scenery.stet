// Each place as it looks from the floor, in a view that's 640 wide. The floor meets the wall 170
// down.
import ../rules/geography { Place }
import ./ink { Ink, block, circle, oval }

const wood = "#9a6a3c"
const gloom = "#0c0d1a"
const shadow = "#0c0d1a55"
const shine = "#ffffff30"

pub fn draw(quill: Ink, place: Place) {
  match place {
    :dock => dock(quill)
    :shoes => shoes(quill)
    :doormat => doormat(quill)
    :plant => plant(quill)
    :sofa => sofa(quill)
    :rug => rug(quill)
    :dining_table => dining_table(quill)
    :fridge => fridge(quill)
    :bed => bed(quill)
    :laundry => laundry(quill)
    :bath => bath(quill)
    :desk => desk(quill)
    :boxes => boxes(quill)
  }
}

fn dock(quill: Ink) {
  quill.cord("#33363f", 6, "M450 170 c90 40 130 -10 110 -70 s20 -80 20 -110")
  quill.shape("#3b414d", block(310, 50, 150, 148, round: 26))
  quill.shape("#565e6c", "M250 214 l60 -30 h150 l14 30Z")
  quill.shape("#e3b23c", "M316 206 l16 -14 h22 l-12 14Z M392 206 l6 -14 h22 l-2 14Z")
  quill.glow("130 255 140", 0.7, 385, 105, 120)
  quill.shape("#c9ffc4", circle(385, 105, 13))
}

fn shoes(quill: Ink) {
  for (x, y, size, color) in [(500.0, 178.0, 0.9, "#46658c"), (330.0, 196.0, 1.15, "#6d4b33")] {
    quill.at(x, y, () => {
      quill.shape(color, "M110 -14 q14 -60 -4 -104 q-46 22 -84 -6 q-30 50 -104 62 q-40 10 -34 48Z")
      quill.shape("#d9cfb8", block(-122, -18, 238, 18, round: 8))
      quill.cord(
        "#e8dfc8",
        3,
        "M-30 -76 l14 14 M-10 -88 l14 16 M8 -102 c50 60 -30 60 -10 98 s-70 6 -110 16",
      )
    }, scale: size)
  }
}

fn doormat(quill: Ink) {
  quill.shape("#35585a", block(220, -5, 430, 175))
  quill.shape("#2c4a4c", block(260, -5, 150, 120) + block(450, -5, 150, 120))
  quill.glow("255 240 190", 0.45, 430, 170, 190)
  quill.wash("#fff3c4", block(222, 165, 420, 5))
  quill.shape("#020206", "M250 178 H650 V262 H190Z")
  for i in 0..16 {
    quill.wash("#9aa4ff", circle(F64(250 + i * 97 % 380), F64(188 + i * 37 % 66), 0.9))
  }
}

fn plant(quill: Ink) {
  quill.shape("#b5603c", "M230 -5 H490 L462 180 H258Z")
  quill.wash(shadow, "M430 -5 H490 L462 180 H416Z")
  quill.shape("#9c4f30", "M226 168 H494 l-12 28 H238Z")
  for (x, turns) in [(150.0, 0.05), (250.0, -0.03), (520.0, 0.03), (580.0, -0.06)] {
    quill.at(
      x,
      -20,
      () => quill.shape("#4f8a4c", "M0 0 q-74 70 0 150 q74 -80 0 -150 v130"),
      turns: turns,
    )
  }

  quill.shape("#a58a3e", "M500 214 q50 -40 120 -10 q-50 34 -120 10 l100 -8")
}

fn sofa(quill: Ink) {
  quill.wash("#0c0d1a99", block(0, 0, 640, 204))
  for x in [190, 560] { quill.shape(wood, "M{x} 70 h46 l-10 128 h-26Z") }
  quill.shape("#8b4560", "M-5 -5 H645 V76 Q400 104 -5 74Z")
  quill.stroke("#b9a9b0", 1.5, "M290 88 q8 16 -2 34 M330 90 q-6 10 2 18 M470 88 q10 22 0 44")
  for (x, size) in [(290.0, 1.0), (345.0, 0.6), (470.0, 1.3)] {
    quill.at(x, 186.0 - 14.0 * size, () => dust_bunny(quill), scale: size)
  }
}

fn dust_bunny(quill: Ink) {
  for tuft in 0..14 {
    quill.at(0, 0, () => quill.stroke("#85818f", 3, "M0 0 q12 -8 19 2"), turns: F64(tuft) / 14.0)
  }

  quill.wash("#85818f", circle(0, 0, 13))
  quill.wash("#f9e27d", circle(-7, -2, 1.8) + circle(0, -2, 1.8))
}

fn rug(quill: Ink) {
  quill.shape("#b98a38", "M250 160 H650 V214 H186Z")
  for row in 0..5 {
    (left, y) = (250 - 14 * row, 164 + 11 * row)
    quill.cord("#eadfc2", 3, "M{left} {y} q-18 -6 -30 3 t-26 2")
    for x in left..650 by 13 {
      color = if (x + 30 * row) / 90 % 2 == 0 { "#dcae52" } else { "#b5533a" }
      quill.cord(color, 6, "M{x} {y} q-3 -14 {x % 9 - 3} {-20 - x % 11}")
    }
  }
}

fn dining_table(quill: Ink) {
  for (x, y, size) in [
    (320.0, 178.0, 0.7), (580.0, 178.0, 0.7), (210.0, 200.0, 1.1), (450.0, 200.0, 1.1),
  ] {
    quill.at(x, y, () => {
      quill.wash(shadow, oval(16, 0, 46, 7))
      quill.shape(wood, "M-17 0 L-28 -270 H28 L17 0Z")
      quill.wash(shine, "M-12 -4 L-21 -270 h10 L-6 -4Z")
      quill.shape("#b07d49", block(-26, -48, 52, 13, round: 6) + block(-28, -66, 56, 13, round: 6))
    }, scale: size)
  }

  for x in [268, 296, 372, 530] {
    quill.shape("#e6c27f", "M{x} {186 + x % 13} l3 -7 l8 1 l2 7Z")
  }
}

fn fridge(quill: Ink) {
  quill.shape("#2a3038", block(226, 120, 350, 72))
  for x in 246..560 by 16 { quill.stroke("#66717d", 4, "M{x} 152 v28") }
  quill.shape("#e3f0f4", block(212, -30, 378, 170, round: 18))
  quill.wash("#8cc3d670", "M500 0 h88 v122 q0 16 -18 17 H430Z")
  quill.glow("170 225 255", 0.4, 400, 170, 210)
}

fn bed(quill: Ink) {
  quill.wash("#0c0d1ad0", block(0, 0, 640, 208))
  quill.shape("#2c2a3c", block(300, 118, 190, 64, round: 10))
  quill.stroke("#4c4962", 4, "M370 150 q24 16 50 0")
  quill.shape(wood, block(190, 40, 40, 162) + block(580, 40, 40, 162))
  quill.shape("#39437d", "M-5 -5 H645 V70 q-50 44 -110 12 t-130 0 t-140 0 t-140 -6 t-130 0Z")
  for x in 50..640 by 75 {
    quill.wash("#f9e27d", "M{x} {36 + x % 4 * 5} l2 6 l6 2 l-6 2 l-2 6 l-2 -6 l-6 -2 l6 -2Z")
  }
}

fn laundry(quill: Ink) {
  quill.shape("#5f7fa6", "M250 180 Q330 110 380 40 q30 -20 60 14 Q520 90 650 180Z")
  quill.stroke("#e3b23c", 1.5, "M396 44 q-10 70 60 130")
  quill.shape("#d08c7c", "M150 196 Q230 160 262 104 q24 -14 44 14 Q360 170 440 196Z")
  quill.shape("#dfd3b2", "M340 204 Q460 176 520 116 q30 -6 50 20 Q610 170 650 176 v28Z")
  quill.line("M280 112 q-14 44 20 76 M530 124 q-6 40 -50 70 M556 140 q0 30 30 52")
}

fn bath(quill: Ink) {
  quill.wash("#9fd3e880", oval(400, 206, 110, 9))
  for x in [260.0, 540.0] {
    quill.at(x, 196, () => {
      quill.shape(
        "#c9a03e",
        "M-30 -120 q26 50 8 82 q-22 10 -20 38 h72 q4 -28 -14 -40 q-6 -40 26 -80Z",
      )
      quill.line("M-20 0 q-2 -18 8 -28 M6 0 q4 -16 -2 -28")
    })
  }

  quill.shape("#eef1ec", "M150 -5 q20 118 150 116 H650 V-5Z")
  quill.wash("#7d9aa840", "M180 64 q40 48 120 46 H650 V80 H300 q-70 2 -120 -16Z")
}

fn desk(quill: Ink) {
  quill.shape("#d8d5cc", block(280, 150, 270, 42, round: 8))
  quill.cord("#2d2c35", 8, "M330 120 c0 -110 -130 -60 -110 20 s120 70 170 62 s230 10 200 -210")
  quill.cord("#e9e6dc", 7, "M400 120 c0 -70 130 -90 80 -20 s-200 -10 -190 -110")
  quill.cord("#4470a8", 6, "M470 120 c0 -50 -70 -40 -50 -130 M170 -5 c60 100 -40 190 90 210")
  for x in [308.0, 378.0, 448.0] { quill.shape("#3a3944", block(x, 112, 44, 40, round: 7)) }
  quill.glow("255 70 50", 0.7, 524, 170, 60)
  quill.shape("#ff7a66", block(513, 162, 22, 16, round: 3))
}

fn boxes(quill: Ink) {
  for (x, y, size) in [(330.0, 176.0, 1.5), (180.0, 192.0, 1.0), (470.0, 198.0, 0.85)] {
    quill.at(x, y, () => {
      quill.shape("#c4945a", block(0, -120, 130, 120))
      quill.shape("#94693a", "M130 0 l44 -12 v-104 l-44 -4Z")
      quill.wash("#e8cf9c", block(52, -119, 26, 46))
      quill.stroke(gloom, 3, "M20 -14 v-28 m-7 9 l7 -9 l7 9 M42 -14 v-28 m-7 9 l7 -9 l7 9")
    }, scale: size)
  }
}
