import ../rules/grid { Area }
import ./geometry { at }

test "a file has the drawing's frame, strokes and labels" {
  file = svg_file(Drawing {
    frame: Area { left: -2, top: -1, width: 4, height: 3 },
    layers: [Layer { pen: :wall, path: "M0 0L100 0" }],
    labels: [Label { at: at(1.5, -0.5), text: "12", lettering: :room_number }],
  })

  for part in [
    `viewBox="-200 -100 400 300"`,
    `width="280" height="210"`,
    `<path d="M0 0L100 0" fill="none" stroke="#26201a"`,
    `<text x="150" y="-50"`,
    ">12</text>",
  ] {
    expect file.contains(part)
  }
}
