// A picture is a plain value, so a canvas only has to be painted again when that value changes.
import browser
import ../rules/finds { Find }
import ../rules/giants { Giant }
import ./feet
import ./ink { Ink, sepia }
import ./layout
import ./plan
import ./sea
import ./survey { Survey }
import ./traffic { Traffic }
import ./trinkets
import ./vista { Vista }

// Canvases have this many pixels for each unit of a drawing, which keeps lines sharp on a dense
// screen.
pub const density = 2.0

pub type Picture =
  | sea
  | atlas
  | plan
  | survey(Survey)
  | traffic(Traffic)
  | trinket(Find)
  | vista(Vista)
  | foot(Giant)

pub fn Picture.size(self) -> (F64, F64) {
  match self {
    :sea | :atlas | :plan | :survey(_) | :traffic(_) => (layout.width, layout.height)
    :trinket(_) => (64.0, 64.0)
    :foot(_) => (120.0, 110.0)
    :vista(_) => (vista.width, vista.height)
  }
}

pub fn Picture.paint(self, pen: CanvasRenderingContext2D) {
  (width, height) = @size()
  pen.set_transform(density, 0, 0, density, 0, 0)
  pen.clear_rect(0, 0, width, height)
  pen.stroke_style = sepia
  pen.line_width = 1.5
  pen.line_cap = :round
  pen.line_join = :round
  quill = Ink { pen }
  match self {
    :sea => sea.draw(quill)
    :atlas => survey.draw_atlas(quill)
    :plan => plan.draw(quill)
    :survey(known) => known.draw(quill)
    :traffic(moving) => moving.draw(quill)
    :trinket(find) => quill.at(32, 32, () => trinkets.draw(quill, find), turns: -0.02)
    :vista(sight) => sight.draw(quill)
    :foot(giant) => quill.at(70, 104, () => feet.draw(quill, giant))
  }
}
