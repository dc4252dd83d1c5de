// The home as it really is, from above. It lines up with the robot's chart.
import browser
import ../rules/geography { Place, Room }
import ./ink { Ink, block, circle, oval }
import ./layout { height, width }
import ./traffic

const white = "#fbfaf6"
const wood = "#b98552"

pub fn draw(quill: Ink) {
  walls = layout.path_through(layout.outline()) + "Z"
  quill.wash("#39424b", block(0, 0, width, height))
  quill.wash("#e6cba2", walls)
  for room in Room.all { draw_flooring(quill, room) }
  quill.stroke(white, 4, walls)
  for place in Place.all {
    site = layout.site(place)
    quill.at(site.x, site.y, () => draw_furniture(quill, place))
    quill.write(place.plain, site.x, site.y + 60.0, 17)
  }

  berth = layout.berth(:dock)
  quill.at(berth.x, berth.y, () => traffic.draw_robot(quill, 0), scale: 0.7)
}

fn draw_flooring(quill: Ink, room: Room) {
  walls = layout.walls(room)
  (across, down) = (walls.right - walls.left, walls.bottom - walls.top)
  is_tiled = room is :kitchen | :bathroom
  if is_tiled {
    quill.wash("#dde6e3", block(walls.left, walls.top, across, down))
  }

  for seam in 1..8 {
    part = F64(seam) / 8.0
    quill.stroke("#00000018", 1, "M{walls.left} {walls.top + part * down} h{across}")
    if is_tiled {
      quill.stroke("#00000018", 1, "M{walls.left + part * across} {walls.top} v{down}")
    }
  }
}

fn draw_furniture(quill: Ink, place: Place) {
  match place {
    :dock => {
      quill.shape("#565e6c", block(-16, -14, 34, 40, round: 6))
      quill.shape("#8fe08a", circle(-7, 6, 3))
    }
    :shoes => for (x, color) in [(-34.0, "#46658c"), (6.0, "#96592b")] {
      quill.shape(color, block(x, -16, 13, 38, round: 6) + block(x + 15.0, -13, 13, 38, round: 6))
      quill.wash("#00000070", oval(x + 6.5, 11, 4, 8) + oval(x + 21.5, 14, 4, 8))
    }
    :doormat => {
      quill.shape("#22222a", block(-22, -34, 58, 74, round: 4))
      quill.at(2, 3, () => quill.write("Welcome", 0, 0, 15, color: white), turns: 0.25)
    }
    :plant => {
      quill.shape("#b5603c", circle(0, 0, 22))
      for leaf in 0..7 {
        quill.at(
          0,
          0,
          () => quill.shape("#5f9552", "M0 0 q-17 -20 0 -40 q17 20 0 40"),
          turns: F64(leaf) / 7.0,
        )
      }
    }
    :sofa => {
      quill.shape("#8b4560", block(-86, -52, 172, 84, round: 14))
      for x in [-69.0, -23.0, 23.0] { quill.shape("#a85c76", block(x, -30, 46, 64, round: 7)) }
    }
    :rug => {
      quill.shape("#d4a348", block(-66, -48, 132, 88))
      quill.shape("#b5533a", "M0 -38 L52 -4 L0 30 L-52 -4Z")
      quill.shape(white, "M0 -18 L22 -4 L0 10 L-22 -4Z")
    }
    :dining_table => {
      quill.shape("#8a6238", block(-62, -28, 124, 34, round: 8))
      quill.shape(wood, block(-44, -56, 88, 90, round: 5))
      quill.shape(white, circle(-23, -11, 13) + circle(23, -11, 13))
    }
    :fridge => {
      quill.shape(white, block(-38, -68, 76, 84, round: 4) + block(-38, 16, 76, 12, round: 4))
      quill.line("M-28 28 v6 h20 v-6")
    }
    :bed => {
      quill.shape(white, block(-78, -72, 150, 110, round: 6))
      quill.shape("#e7e2f2", block(-71, -63, 28, 42, round: 8) + block(-71, -13, 28, 42, round: 8))
      quill.shape("#39437d", block(-34, -74, 108, 114, round: 6))
    }
    :laundry => for i, color in ["#5f7fa6", "#dfd3b2", "#d08c7c"] {
      shirt = "M-16 26 v-30 l-9 6 l-8 -12 l22 -14 q11 8 22 0 l22 14 l-8 12 l-9 -6 v30Z"
      quill.at(10.0 * F64(i - 1), 0, () => quill.shape(color, shirt), turns: 0.45 * F64(i) + 0.14)
    }
    :bath => {
      quill.shape(white, block(-76, -30, 152, 68, round: 32))
      quill.shape("#c6e4ee", block(-66, -21, 132, 50, round: 24) + circle(-48, 4, 4))
    }
    :desk => {
      quill.stroke("#2d2c35", 3, "M-20 10 c-50 40 50 30 20 8 s70 40 40 -8")
      quill.shape(wood, block(-66, -40, 132, 56, round: 3))
      quill.shape("#aab3bd", block(-24, -30, 48, 34, round: 3))
    }
    :boxes => for (x, y) in [(-56.0, -14.0), (2.0, -10.0), (-18.0, -62.0)] {
      quill.shape("#c4945a", block(x, y, 54, 48))
      quill.wash("#efdcae", block(x + 22.0, y + 1.0, 10, 46))
    }
  }
}
