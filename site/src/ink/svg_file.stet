// A drawing as a file that stands by itself, for a virtual tabletop or a picture editor.
import markup
import ./drawing { Drawing, view_box }
import ./pen { Label, Layer, hundredths, paper, typeface }

// This is the usual size of a square on virtual tabletops.
const pixels_per_square = 70

pub fn svg_file(drawing: Drawing) -> Text {
  frame = drawing.frame
  file: Html = """
    <svg xmlns="http://www.w3.org/2000/svg" viewBox="{view_box(frame)}"
      width="{frame.width * pixels_per_square}" height="{frame.height * pixels_per_square}">
    <rect x="{frame.left * 100}" y="{frame.top * 100}" width="100%" height="100%" fill="{paper}"/>
    <g stroke-linecap="round" stroke-linejoin="round">{drawing.layers.map(path_element)}
    <g font-family="{typeface}" font-weight="bold" text-anchor="middle" paint-order="stroke"
      stroke="{paper}">{drawing.labels.map(text_element)}</g></g>
    </svg>
    """
  file.text()
}

fn path_element(layer: Layer) -> Html {
  """
    <path d="{layer.path}" fill="{layer.pen.fill}" stroke="{layer.pen.stroke}"
      stroke-width="{layer.pen.width}" stroke-dasharray="{layer.pen.dashes}"/>
    """
}

fn text_element(label: Label) -> Html {
  """
    <text x="{hundredths(label.at.x)}" y="{hundredths(label.at.y)}" dy="0.34em"
      font-size="{label.lettering.size}" fill="{label.color()}" stroke-width="{label.halo()}">{label.text}</text>
    """
}
