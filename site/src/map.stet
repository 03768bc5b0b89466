// Shows a drawing.
import ./ink/drawing { Drawing, view_box }

pub view InkedMap(drawing: Drawing, label: Str) {
  <svg class="map" viewBox={view_box(drawing.frame)} role="img" aria-label={label}>
    <Ink drawing={drawing}/>
  </svg>
}

pub view Ink(drawing: Drawing) {
  <g stroke-linecap="round" stroke-linejoin="round">
    for layer in drawing.layers {
      pen = layer.pen
      <path
        class="pen-{pen.name}"
        d={layer.path}
        fill={pen.fill}
        stroke={pen.stroke}
        stroke-width={pen.width}
        stroke-dasharray={pen.dashes}
      />
    }
  </g>
}
