// How the page tests read the pictures.
import test_tabs { BrowserTab, TestColor, css }
import ../art/layout
import ../art/vista

// The chart's three canvases and the view from the floor, each by its id.
pub type Layer = sea | survey | traffic | vista

// The color of one canvas, at a point in its drawing's own units.
pub fn color(tab: BrowserTab, layer: Layer, x: F64, y: F64) -> TestColor {
  canvas = css("#{layer.name}")
  drawn_width = if layer == :vista { vista.width } else { layout.width }
  scale = tab.bounding_box(canvas).width / drawn_width
  tab.color_at(canvas, x * scale, y * scale)
}
