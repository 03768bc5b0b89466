// All three floors, tilted and set one above another. A square is the same distance across on each,
// so stairs that line up are joined by a plumb line.
import ./ink/drawing { Drawing }
import ./ink/geometry { Point, center_of }
import ./ink/pen { hundredths }
import ./ink/print_size { legible_size }
import ./map { Ink }
import ./rules/chart { Chart }
import ./rules/grid { Area, Floor }
import ./rules/names { floor_title, grid_reference, room_number }

// These are percentages of a floor's depth, from its back edge to its front.
const lean = 45
const squash = 42
const spacing = 44

// Of the grid reference on a plumb line, in hundredths of a square.
const reference_size = 90

// Where a point of a floor is drawn, in hundredths of a square.
fn project(point: Point, floor: Floor, frame: Area) -> (Int, Int) {
  (x, y) = (hundredths(point.x), hundredths(point.y))
  (x - y * lean / 100, y * squash / 100 + floor * frame.height * spacing)
}

fn extent(frame: Area) -> (Int, Int) {
  (frame.width * 100 + frame.height * lean + 80, frame.height * (squash + 2 * spacing) + 110)
}

fn bounds(frame: Area) -> Text {
  (left, top) = (frame.left * 100 - frame.bottom() * lean, frame.top * squash)
  (width, height) = extent(frame)
  "{left - 40} {top - 40} {width} {height}"
}

pub view Stack(charts: [Chart], drawings: [Drawing], is_printed: Bool = false, on.choose: Floor) {
  frame = drawings.first()?.frame else return
  (width, height) = extent(frame)
  lettering = if is_printed {
    max(reference_size, legible_size(width, height))
  } else {
    reference_size
  }

  <svg
    class="map"
    viewBox={bounds(frame)}
    role="img"
    aria-label="The three floors, one above another"
  >
    for chart in charts key chart.floor {
      <g class="level" role="presentation" on.click={on.choose(chart.floor)}>
        <Level drawing={drawings[chart.floor]} floor={chart.floor} latest={chart.latest}/>
      </g>
    }
    for chart in charts key chart.floor {
      <PlumbLines chart={chart} frame={frame} lettering={lettering}/>
    }
  </svg>
}

// The room numbers stand upright, since they'd be hard to read lying down.
view Level(drawing: Drawing, floor: Floor, latest: Int?) {
  frame = drawing.frame
  (left, top, width, height) =
    (frame.left * 100, frame.top * 100, frame.width * 100, frame.height * 100)
  lying = drawing.labels.filter(label => label.lettering is not :room_number | :notice | :ruler)

  <g transform="matrix(1 0 {F64(-lean) / 100.0} {F64(squash) / 100.0} 0 {floor * frame.height * spacing})">
    <rect class="slab-edge" x={left + 30} y={top + 70} width={width} height={height}/>
    <rect class="slab" x={left} y={top} width={width} height={height}/>
    <Ink drawing={Drawing { ..drawing, labels: lying }}/>
  </g>
  for i, label in drawing.labels.filter(it => it.lettering is :room_number | :notice) key i {
    (x, y) = project(label.at, floor, frame)
    <text
      class="upright label-{label.lettering.name}"
      class.latest={latest.map(room_number) == label.text}
      x={x}
      y={y}
    >
      {label.text}
    </text>
  }

  // The title starts above the floor's front corner, which is the leftmost point of the picture.
  (start, _) = project(Point { x: F64(frame.left), y: F64(frame.bottom()) }, floor, frame)
  (_, middle) = project(Point { x: F64(frame.left), y: F64(frame.top) + 4.0 }, floor, frame)

  <text class="upright level-title" x={start} y={middle}>{floor_title(floor)}</text>
}

view PlumbLines(chart: Chart, frame: Area, lettering: Int) {
  drop = frame.height * spacing

  // A line says where the stairs lead, so the party's map has none until they're taken.
  for i, stair in chart.stairs.filter(it => it.goes_down and it.leads_to is not none) key i {
    (x, y) = project(center_of(stair.square), chart.floor, frame)
    <g class="plumb" transform="translate({x} {y})">
      <line y2={drop}/>
      <circle r="24"/>
      <circle cy={drop} r="24"/>
      <text class="upright" y={drop / 2} style.font-size="{lettering}px">
        {grid_reference(chart.site, stair.square)}
      </text>
    </g>
  }
}
