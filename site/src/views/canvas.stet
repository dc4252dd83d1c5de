import browser
import ../art/picture { Picture, density }

// A canvas that always shows the given picture. Whoever draws it gives it a description.
pub view Canvas(shown: Picture, ...canvas) {
  var pen: CanvasRenderingContext2D? = none
  live size = shown.size()

  task paint {
    restart on shown, @pen is none

    if @pen is some(pen) { shown.paint(pen) }
  }

  <canvas
    width={@size.0 * density}
    height={@size.1 * density}
    aria-hidden="true"
    on.mount={@pen = element.get_context("2d")}
    ...
  ></canvas>
}
