// The view from the floor. It fades to black a little way up, where the robot's world ends.
import browser
import ../rules/finds { Find }
import ../rules/geography { Place, Room }
import ../rules/giants { Giant }
import ../rules/voyage { Voyage }
import ./feet
import ./ink { Ink, block, circle, oval }
import ./kraken
import ./scenery
import ./trinkets

pub const width = 640.0
pub const height = 260.0

const horizon = 170.0

// The cat is seen at its lair only as it climbs aboard, which it does at once.
pub type Rider = nobody | boarding | aboard

pub data Vista {
  place: Place,
  present: List<Giant>,
  are_at_odds: Bool,
  hidden: List<Find>,
  in_view: List<Find>,
  is_lair: Bool,
  rider: Rider,
  is_dusk: Bool,
}

pub fn Vista.new(week: Voyage) -> Vista {
  // The picture has only what's where the robot stands.
  claim result.place == week.robot_at
  claim result.hidden == week.floor.finds_in(:hidden(week.robot_at))
  claim result.in_view == week.floor.finds_in(:in_view(week.robot_at))
  claim result.is_lair == (week.home.lair == week.robot_at)
  claim (result.rider != :nobody) == week.is_cat_aboard
  claim result.present.is_empty() or (week.phase == :daylight and week.scene.place == week.robot_at)

  // At a scene, it has the feet of just those who are in it.
  claim if week.phase == :daylight and week.scene.place == week.robot_at {
    every giant: Giant {
      result.present.has(giant) == match week.scene.company {
        :alone(:lead) => giant == week.home.cast.lead
        :alone(:partner) => giant == week.home.cast.partner
        else => giant == week.home.cast.lead or giant == week.home.cast.partner
      }
    }
  }

  (place, is_dusk) = (week.robot_at, week.phase != :daylight)
  has_scene = week.scene.place == place and not is_dusk
  Vista {
    place,
    present: week.home.cast.those(role => has_scene and week.scene.company.has(role)),
    are_at_odds: has_scene and week.scene.company == :at_odds,
    hidden: week.floor.finds_in(:hidden(place)),
    in_view: week.floor.finds_in(:in_view(place)),
    is_lair: week.home.lair == place,
    rider: rider_in(week),
    is_dusk,
  }
}

fn rider_in(week: Voyage) -> Rider {
  if not week.is_cat_aboard { return :nobody }
  entries = week.journal.entries
  latest = entries.find_last_where(entry => entry.note is :landfall(_) | :boarded)
  if latest is some(i) and entries[i].note == :boarded { :boarding } else { :aboard }
}

pub fn Vista.draw(self, quill: Ink) {
  quill.pen.stroke_style = "#1d1620"
  quill.pen.line_width = 2
  draw_room(quill, @place.room)
  scenery.draw(quill, @place)
  for i, giant in @present {
    // Two giants stand toe to toe, unless they're at odds.
    faces_right = @present.size == 2 and (i == 0) == @are_at_odds
    quill.at(560.0 - 150.0 * F64(i), 224, () => draw_giant(quill, giant, faces_right))
  }

  if @is_dusk { quill.wash("#141a4480", block(0, 0, width, height)) }
  draw_darkness(quill)
  if @is_lair {
    quill.at(174, 246, () => kraken.draw_cushion(quill), scale: 0.8)
  }

  left = if @is_lair { 250.0 } else { 215.0 }
  for i, find in @hidden { draw_find(quill, find, left + 46.0 * F64(i), 192, 0.7) }
  for i, find in @in_view {
    draw_find(quill, find, left + 25.0 + 62.0 * F64(i), 226, 1.0)
  }

  quill.at(80, 240, () => draw_robot(quill))
  match @rider {
    :nobody => {}
    :boarding => quill.at(174, 240, () => kraken.draw_climbing(quill))
    :aboard => quill.at(94, 198, () => kraken.draw_sitting(quill, 0))
  }
}

// The colors of a room's wall and floor.
table paintwork(room: Room) -> (Str, Str) {
  :hall        => ("#5d6a66", "#86603d")
  :living_room => ("#70584f", "#946b43")
  :kitchen     => ("#7c7650", "#9d9783")
  :bedroom     => ("#4d5372", "#756a78")
  :bathroom    => ("#467078", "#8aa3a5")
  :spare_room  => ("#5b6650", "#7d6244")
}

fn draw_room(quill: Ink, room: Room) {
  (wall, ground) = paintwork(room)
  quill.wash(wall, block(0, 0, width, horizon))
  quill.shape("#b3ab98", block(-5, horizon - 52.0, width + 10.0, 52))
  quill.stroke("#0c0d1a40", 2, "M0 {horizon - 42.0} H{width}")
  quill.wash(ground, block(0, horizon, width, height - horizon))
  for board in -6..=6 {
    quill.stroke("#0c0d1a40", 1.5, "M{320 + 58 * board} {horizon} L{320 + 130 * board} {height}")
  }
}

fn draw_giant(quill: Ink, giant: Giant, faces_right: Bool) {
  if faces_right { quill.pen.scale(-1, 1) }
  quill.wash("#0c0d1a50", oval(0, -3, 74, 11))
  quill.at(24, -12, () => feet.draw(quill, giant), scale: 0.95)
  feet.draw(quill, giant)
}

fn draw_darkness(quill: Ink) {
  dark = quill.pen.create_linear_gradient(0, 0, 0, horizon)
  dark.add_color_stop(0, "#0c0d1a")
  dark.add_color_stop(0.4, "#0c0d1a66")
  dark.add_color_stop(1, "#0c0d1a10")
  quill.pen.fill_style = dark
  quill.pen.fill_rect(0, 0, width, height)
}

fn draw_find(quill: Ink, find: Find, x: F64, y: F64, scale: F64) {
  quill.glow("255 236 160", 0.8 * scale, x, y, 58.0 * scale)
  quill.at(x, y, () => trinkets.draw(quill, find), scale: scale, turns: 0.03)
}

// From the side, with its lamp lit.
fn draw_robot(quill: Ink) {
  beam = quill.pen.create_linear_gradient(50, 0, 420, 0)
  beam.add_color_stop(0, "#ffeeaa90")
  beam.add_color_stop(1, "#ffeeaa00")
  quill.pen.fill_style = beam
  quill.pen.fill(Path2D("M56 -28 L420 -150 V50 L56 -20Z"), :nonzero)
  quill.wash("#0c0d1a70", oval(0, 1, 72, 8))
  quill.shape("#22242b", circle(-18, -9, 11) + circle(36, -5, 6))
  quill.stroke("#e8dfc8", 1.5, "M50 -8 l26 7 M50 -8 l16 11 M50 -8 l28 1")
  quill.shape("#62c46b", block(-12, -52, 24, 14, round: 5))
  quill.shape("#f1ede2", block(-58, -44, 114, 20, round: 9))
  quill.shape("#46505c", block(-62, -34, 122, 26, round: 8))
  quill.shape("#d9ae45", block(18, -36, 44, 28, round: 8))
  quill.shape("#fffbe0", circle(50, -23, 6))
  quill.line("M-46 -44 V-92")
  quill.shape("#c8372d", "M-46 -92 q-14 2 -28 10 q14 6 28 8Z")
}
