// What the robot has put on its chart so far. It all comes from the journal, so the chart knows no
// more than the robot does.
import browser
import ../rules/finds { Find }
import ../rules/geography { Day, Place, Room }
import ../rules/giants { Giant }
import ../rules/journal { Journal }
import ../rules/whereabouts { Beliefs }
import ../words/prose { capitalized }
import ./ink { Ink, circle }
import ./kraken
import ./landmarks
import ./layout
import ./sea
import ./trinkets

const pencil = "#85735a"

pub data Landmark {
  key place: Place,
  is_charted: Bool,
  is_lair: Bool,
  regulars: List<Giant>,
  left: List<Find>,
}

// `calls` are the places that the robot has called at today, in order.
pub data Survey { marks: List<Landmark>, calls: List<Place> }

pub fn Survey.new(log: Journal, day: Day) -> Survey {
  beliefs = Beliefs(log)
  marks = Place.all.filter(place => place.stands_on(day)).map(place => Landmark {
    place,
    is_charted: log.has_charted(place),
    is_lair: log.lair() == place,
    regulars: log.regulars_at(place),
    left: beliefs.left_at(place),
  })

  landfalls = log.on(day).filter(entry => entry.note is :landfall(_))
  Survey { marks, calls: landfalls.map(entry => entry.robot_at) }
}

pub fn Survey.draw(self, quill: Ink) {
  draw_wake(quill, @calls)
  for mark in @marks {
    site = layout.site(mark.place)
    quill.at(site.x, site.y, () => {
      if not mark.is_charted { quill.pen.stroke_style = pencil }
      landmarks.draw(Ink { ..quill, is_sketch: not mark.is_charted }, mark.place)
    })

    if mark.is_lair {
      perch = layout.perch(mark.place)
      kraken.on_chart(quill, perch, () => kraken.draw_cushion(quill))
    }

    for i, find in mark.left {
      center = layout.token(mark.place, i)
      quill.at(center.x, center.y, () => draw_token(quill, find))
    }
  }
}

fn draw_token(quill: Ink, find: Find) {
  quill.shape("#fffaea", circle(0, 0, layout.token_radius))
  quill.at(0, 0, () => trinkets.draw(quill, find), scale: 0.46)
}

fn draw_wake(quill: Ink, calls: [Place]) {
  var from = Place.dock
  quill.pen.set_line_dash([2, 8])
  for to in calls {
    quill.stroke("#a8432c", 3, layout.path_through(layout.course(from, to)))
    from = to
  }

  quill.pen.set_line_dash([])
}

// The finished chart, with every place inked in and named.
pub fn draw_atlas(quill: Ink) {
  for room in Room.all {
    spot = sea.name_spot(room)
    quill.write(capitalized(room.grand), spot.x, spot.y, 18, color: "#35605f")
  }

  for place in Place.all {
    site = layout.site(place)
    quill.at(site.x, site.y, () => landmarks.draw(quill, place))
    quill.write(place.grand, site.x, site.y + 56.0, 16)
  }
}
