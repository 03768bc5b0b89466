// Inks a chart.
import ../rules/chart { Chart }
import ../rules/grid { Area, Square }
import ./geometry { Point, center_of, heading, rectangle }
import ./hatching { hatch }
import ./pen { Layer, shapes }
import ./walls { corridor_outline, grid_lines, room_outline }

const margin = 2

pub data Drawing { frame: Area, layers: List<Layer> }

pub fn view_box(frame: Area) -> Text {
  [frame.left, frame.top, frame.width, frame.height].map(squares => "{squares * 100}").join(" ")
}

// Every outline is stroked first and filled afterward, which leaves a wall only where there's rock.
pub fn draw(chart: Chart) -> Drawing {
  open = outlines(chart, chart.corridors + [chart.entrance].filter_map(it => it), is_secret: false)
  secret = outlines(chart, chart.secret_passages, is_secret: true)
  all = open + secret
  layers: List<Layer> = [
    shapes(:wash, all),
    hatch(all, Int(chart.seed) + 3 * chart.floor),
    shapes(:wall, all),
    shapes(:secret_floor, secret),
    shapes(:floor, open + [chart.entrance].filter_map(it => it.map(mouth))),
    grid_lines(all),
  ]
  Drawing {
    frame: chart.site.grown(margin),
    layers: layers.filter(layer => not layer.path.is_empty()),
  }
}

fn outlines(chart: Chart, corridors: [List<Square>], is_secret: Bool = false) -> List<List<Point>> {
  rooms = chart.chambers.map(chamber => chamber.room).filter(room => room.is_secret() == is_secret)
  rooms.map(room_outline) + corridors.map(squares => corridor_outline(squares, chart.floor == 2))
}

// A patch of floor that rubs out the wall across the end of the entrance.
fn mouth(entrance: [Square]) -> List<Point> {
  outward = heading(entrance[0].direction_to(entrance[1]))
  rectangle(
    center_of(entrance[entrance.size - 1]).moved(outward, 0.5),
    outward,
    0.8,
    walls.corridor_half_width,
  )
}
