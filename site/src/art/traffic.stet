// The things on the chart that move: the robot, the cat, the day's tremors, and marks where
// something fell.
import browser
import ../rules/geography { Place, Room }
import ../rules/journal { Rumor }
import ./ink { Ink, circle }
import ./kraken
import ./layout { Point, Pose }

// `lair` is none until the robot knows where that is.
pub data Traffic {
  robot: Pose,
  lair: Place?,
  is_cat_aboard: Bool,
  epicenter: Place?,
  rumors: List<Rumor>,
  seconds: F64,
}

pub fn Traffic.draw(self, quill: Ink) {
  swish = (1.8 * @seconds).sin()
  if @epicenter is some(place) { draw_tremors(quill, layout.site(place), @seconds) }
  if @lair is some(lair) and not @is_cat_aboard {
    perch = layout.perch(lair)
    kraken.on_chart(quill, Point(perch.x, perch.y - 2.0), () => kraken.draw_lying(quill, swish))
  }

  for room in Room.all {
    spot = rumor_spot(room)
    rumors = @rumors.filter(rumor => rumor.room == room)
    for i, rumor in rumors {
      x = spot.x + 27.0 * (F64(i) - F64(rumors.size - 1) / 2.0)
      bob = 2.5 * (2.4 * @seconds + x).sin()
      quill.at(x, spot.y + bob, () => draw_rumor(quill, rumor))
    }
  }

  quill.at(@robot.at.x, @robot.at.y, () => draw_robot(quill, @seconds), turns: @robot.turns)

  // The cat stays upright, however the robot turns under it.
  if @is_cat_aboard {
    seat = Point(@robot.at.x - 2.0, @robot.at.y + 11.0)
    kraken.on_chart(quill, seat, () => kraken.draw_sitting(quill, swish), scale: 0.42)
  }
}

table rumor_spot(room: Room) -> Point {
  :hall        => Point(440, 312)
  :living_room => Point(418, 102)
  :kitchen     => Point(680, 88)
  :bedroom     => Point(92, 466)
  :bathroom    => Point(436, 470)
  :spare_room  => Point(870, 458)
}

fn draw_tremors(quill: Ink, center: Point, seconds: F64) {
  for ring in 0..3 {
    spread = (seconds / 3.0 + F64(ring) / 3.0) % 1.0
    color = "rgb(168 67 44 / {min(6.0 * spread, 1.0 - spread)})"
    quill.stroke(color, 3, circle(center.x, center.y, 34.0 + 50.0 * spread))
  }
}

fn draw_rumor(quill: Ink, rumor: Rumor) {
  quill.glow("255 240 170", 0.9, 0, 0, 26)
  quill.shape(if rumor.is_in_view { "#c8372d" } else { "#f6cf55" }, circle(0, 0, 12))
  if rumor.is_in_view {
    quill.stroke("#ffffff", 3, "M0 -6 v7 m0 5.5 v0.1")
  } else {
    quill.stroke(ink.sepia, 2.3, "M-4 -4 c1 -5 9 -4 8 1 q-1 2 -4 3 v2 m0 4.5 v0.1")
  }
}

// From above, facing east.
pub fn draw_robot(quill: Ink, seconds: F64) {
  quill.glow("255 250 215", 0.9, 0, 0, 42)
  for side in [-1.0, 1.0] {
    quill.at(
      14,
      15.0 * side,
      () => quill.line("M-11 0 H11 M-5 -9 L5 9 M5 -9 L-5 9"),
      turns: -side * seconds,
    )
  }

  quill.shape("#46505c", circle(0, 0, 21))
  quill.shape("#f1ede2", circle(-1.5, 0, 16))
  quill.shape("#d9ae45", "M8 -19.4 A21 21 0 0 1 8 19.4 L6 14 A16 16 0 0 0 6 -14Z")
  quill.shape("#62c46b", circle(0, 0, 5))
}
