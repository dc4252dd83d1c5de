// Where everything is on the chart, and the courses that the robot sails between places.
import math { tau }
import ../rules/geography { Place, Room }

pub const width = 960.0
pub const height = 680.0

const door_width = 56.0

pub data Point { x: F64, y: F64 }

pub fn Point.new(x: F64, y: F64) -> Point { Point { x, y } }

pub fn Point.distance_to(self, other: Point) -> F64 { (other.x - @x).hypot(other.y - @y) }

pub fn Point.toward(self, other: Point, part: F64) -> Point {
  Point(@x + (other.x - @x) * part, @y + (other.y - @y) * part)
}

// Every other room opens onto the hall, through a doorway that's centered on `door`.
pub data Walls { left: F64, top: F64, right: F64, bottom: F64, door: F64 = 0.0 }

pub table walls(room: Room) -> Walls {
  :hall        => Walls { left: 40, top: 282, right: 920, bottom: 402 }
  :living_room => Walls { left: 40, top: 40, right: 500, bottom: 255, door: 250 }
  :kitchen     => Walls { left: 527, top: 56, right: 830, bottom: 255, door: 675 }
  :bedroom     => Walls { left: 40, top: 429, right: 368, bottom: 630, door: 205 }
  :bathroom    => Walls { left: 395, top: 429, right: 578, bottom: 630, door: 487 }
  :spare_room  => Walls { left: 605, top: 429, right: 920, bottom: 630, door: 650 }
}

// The middle of a place.
pub table site(place: Place) -> Point {
  :dock         => Point(108, 330)
  :shoes        => Point(745, 326)
  :doormat      => Point(872, 326)
  :plant        => Point(110, 135)
  :sofa         => Point(270, 100)
  :rug          => Point(418, 172)
  :dining_table => Point(602, 132)
  :fridge       => Point(755, 132)
  :bed          => Point(125, 540)
  :laundry      => Point(286, 540)
  :bath         => Point(487, 540)
  :desk         => Point(682, 540)
  :boxes        => Point(838, 520)
}

// Where the robot stops when it visits a place.
pub table berth(place: Place) -> Point {
  :dock         => Point(178, 338)
  :shoes        => Point(668, 338)
  :doormat      => Point(810, 338)
  :plant        => Point(178, 200)
  :sofa         => Point(262, 195)
  :rug          => Point(325, 205)
  :dining_table => Point(635, 222)
  :fridge       => Point(722, 222)
  :bed          => Point(160, 468)
  :laundry      => Point(255, 475)
  :bath         => Point(487, 460)
  :desk         => Point(672, 466)
  :boxes        => Point(758, 480)
}

pub const token_radius = 17.0

// The middle of a token for a find that's charted at a place. Their row runs leftward from
// number 0.
pub fn token(place: Place, number: Int) -> Point {
  Point(site(place).x + 44.0 - 24.0 * F64(number), site(place).y + 12.0)
}

// Where the cat lies if a place is its lair, clear of the finds that are charted there.
pub fn perch(lair: Place) -> Point { Point(site(lair).x - 26.0, site(lair).y - 12.0) }

// The corners of the whole floor, clockwise from the hall's top left.
pub fn outline() -> List<Point> {
  hall = walls(:hall)
  var corners: List<Point> = [Point(hall.left, hall.top)]
  for room in [Room.living_room, Room.kitchen] { corners.append(detour(room)) }
  corners.append([Point(hall.right, hall.top), Point(hall.right, hall.bottom)])
  for room in [Room.spare_room, Room.bathroom, Room.bedroom] {
    corners.append(detour(room).reversed())
  }

  corners + [Point(hall.left, hall.bottom)]
}

// From the hall, in at the left of a room's doorway, around the room, and out at the right.
fn detour(room: Room) -> List<Point> {
  (hall, own) = (walls(:hall), walls(room))
  (sill, near, far) = if own.top < hall.top {
    (hall.top, own.bottom, own.top)
  } else {
    (hall.bottom, own.top, own.bottom)
  }

  (left, right) = (own.door - door_width / 2.0, own.door + door_width / 2.0)
  [
    Point(left, sill), Point(left, near), Point(own.left, near), Point(own.left, far),
    Point(own.right, far), Point(own.right, near), Point(right, near), Point(right, sill),
  ]
}

pub fn course(from: Place, to: Place) -> List<Point> {
  if from.room == to.room { return [berth(from), berth(to)] }
  way_out(from) + way_out(to).reversed()
}

fn way_out(place: Place) -> List<Point> {
  if place.room == :hall { return [berth(place)] }
  (own, lane) = (walls(place.room), berth(:dock).y)
  inside_door = lane.clamp(own.top + 26.0, own.bottom - 26.0)
  [berth(place), Point(own.door, inside_door), Point(own.door, lane)]
}

// `turns` is the heading, as a part of a circle clockwise from east.
pub data Pose { at: Point, turns: F64 = 0.0 }

// Where the robot is when it has covered this part of a course.
pub fn pose_along(points: [Point], part: F64) -> Pose {
  var to_go = part * length(points)
  for i in 1..points.size {
    (from, to) = (points[i - 1], points[i])
    leg = from.distance_to(to)
    if to_go < leg {
      return Pose {
        at: from.toward(to, to_go / leg),
        turns: (to.y - from.y).atan2(to.x - from.x) / tau,
      }
    }

    to_go -= leg
  }

  Pose { at: points[points.size - 1] }
}

pub fn length(points: [Point]) -> F64 {
  var total = 0.0
  for i in 1..points.size { total += points[i - 1].distance_to(points[i]) }
  total
}

pub fn path_through(points: [Point]) -> Text { "M" + points.map(at => "{at.x} {at.y}").join("L") }
