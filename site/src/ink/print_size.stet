// A map is shrunk to fit the page, so its grid references are lettered to suit how far.
import ../rules/chart { Chart }
import ../rules/grid { Area }
import ./pen { Label }
import ./symbols { rulers }

// In millimeters. Every picture gets at least this much of an A4 or Letter page, in style.css.
const picture_width = 180
const picture_height = 130

// A shade over 7 point, in tenths of a millimeter.
const least_type = 25

// The size of lettering that prints at 7 point in a picture of this size. All are in the same
// units.
pub fn legible_size(width: Int, height: Int) -> Int {
  max(
    (width * least_type).ceil_div(10 * picture_width),
    (height * least_type).ceil_div(10 * picture_height),
  )
}

pub data PrintedRulers { frame: Area, size: Int, labels: List<Label> }

// The frame is let out to take the larger lettering.
pub fn printed_rulers(chart: Chart, usual_frame: Area) -> PrintedRulers {
  frame = usual_frame.grown(if usual_frame.height > 42 { 2 } else { 1 })
  size = legible_size(frame.width * 100, frame.height * 100)
  PrintedRulers { frame, size, labels: rulers(chart.bounds, chart.site, size) }
}
