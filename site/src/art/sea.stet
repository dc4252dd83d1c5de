// The chart's background, where the floor is a sea and the walls are its coast.
import browser
import random
import ../rules/geography { Room }
import ./ink { Ink, block, circle, paper, sepia }
import ./layout { Point, height, width }

const deep_water = "#b9d0c2"
const wave_color = "#5f8a86"

pub fn draw(quill: Ink) {
  // A fixed seed gives the same stains and the same coast every time.
  var rng = random.new(7)
  coast = coastline(edit rng)
  quill.wash(paper, block(0, 0, width, height))
  quill.stroke("#dcc48c", 18, coast)
  draw_water(quill, coast, edit rng)
  quill.stroke(sepia, 2.2, coast)
  quill.at(890, 150, () => draw_compass(quill))
  age(quill, edit rng)
  draw_border(quill)
}

// The middle of the line that a room's name is written on.
pub table name_spot(room: Room) -> Point {
  :hall        => Point(440, 382)
  :living_room => Point(418, 74)
  :kitchen     => Point(678, 42)
  :bedroom     => Point(204, 657)
  :bathroom    => Point(487, 657)
  :spare_room  => Point(762, 657)
}

// The walls, as a shaky hand would draw them.
fn coastline(edit rng: random.Rng) -> Text {
  corners = layout.outline()
  var points = List<Point>()
  for i, from in corners {
    to = corners[(i + 1) % corners.size]
    steps = (from.distance_to(to) / 15.0).to_int_clamped(1, 100)
    for step in 0..steps {
      point = from.toward(to, (F64(step) + 0.5) / F64(steps))
      points.push(Point(point.x + 11.0 * (rng.float() - 0.5), point.y + 11.0 * (rng.float() - 0.5)))
    }
  }

  start = points[points.size - 1].toward(points[0], 0.5)
  var path = "M{start.x} {start.y}"
  for i, point in points {
    end = point.toward(points[(i + 1) % points.size], 0.5)
    path.add("Q{point.x} {point.y} {end.x} {end.y}")
  }

  path
}

fn draw_water(quill: Ink, coast: Str, edit rng: random.Rng) {
  quill.pen.save()
  quill.pen.clip(Path2D(coast), :nonzero)
  quill.wash(deep_water, coast)

  // Each band covers all but the rim of the one before, which leaves ripples along the shore.
  for (band, color) in [(40.0, "#c1d6c6"), (24.0, "#cadcca"), (11.0, "#d6e3cf")] {
    quill.stroke("#93b3a8", band + 1.6, coast)
    quill.stroke(color, band, coast)
  }

  quill.pen.global_alpha = 0.4
  for _ in 0..110 {
    quill.stroke(wave_color, 1, "M{rng.float() * width} {rng.float() * height} q4 4 8 0 q4 4 8 0")
  }

  quill.pen.restore()
}

fn draw_compass(quill: Ink) {
  quill.shape("#e4cf9c", circle(0, 0, 30))
  quill.line(circle(0, 0, 25))
  for point in [1, 3, 5, 7, 0, 2, 4, 6] {
    quill.at(
      0,
      0,
      () => {
        quill.shape(if point == 0 { "#a8432c" } else { sepia }, "M0 0 L7 -8 L0 -42 Z")
        quill.shape("#f8f0da", "M0 0 L-7 -8 L0 -42 Z")
      },
      scale: if point % 2 == 0 { 1.0 } else { 0.68 },
      turns: F64(point) / 8.0,
    )
  }

  quill.write("N", 0, -50, 20)
  quill.write("Here be", 0, 70, 15)
  quill.write("dust", 0, 86, 15)
}

fn age(quill: Ink, edit rng: random.Rng) {
  for _ in 0..26 {
    quill.glow(
      "140 95 35",
      0.09,
      rng.float() * width,
      rng.float() * height,
      40.0 + 110.0 * rng.float(),
    )
  }

  for _ in 0..500 {
    quill.wash("#5a3c1426", circle(rng.float() * width, rng.float() * height, 0.3 + rng.float()))
  }
}

fn draw_border(quill: Ink) {
  frame = block(12, 12, width - 24.0, height - 24.0)
  quill.cord("#f8f0da", 5, frame)
  quill.pen.save()
  quill.pen.line_cap = :butt
  quill.pen.set_line_dash([32, 32])
  quill.stroke(sepia, 5, frame)
  quill.pen.restore()
}
