// Shows a drawing.
import ./ink/drawing { Drawing, view_box }
import ./ink/legend { Symbol, sample }
import ./ink/pen { hundredths, paper, typeface }

pub view InkedMap(drawing: Drawing, label: Str, ruler_size: Int? = none, children: view()) {
  <svg class="map" viewBox={view_box(drawing.frame)} role="img" aria-label={label}>
    <Ink drawing={drawing} ruler_size={ruler_size}/>
    children()
  </svg>
}

pub view Legend(symbols: [Symbol]) {
  <ul class="legend" aria-label="Legend">
    for symbol in symbols {
      drawing = sample(symbol)
      <li>
        <svg viewBox={view_box(drawing.frame)} aria-hidden="true"><Ink drawing={drawing}/></svg>
        <span>{symbol.meaning}</span>
      </li>
    }
  </ul>
}

pub view Ink(drawing: Drawing, ruler_size: Int? = none) {
  <g stroke-linecap="round" stroke-linejoin="round">
    for layer in drawing.layers {
      pen = layer.pen
      <path
        class="pen-{pen.name}"
        d={layer.path}
        fill={pen.fill}
        stroke={pen.stroke}
        stroke-width={pen.width}
        stroke-dasharray={pen.dashes}
      />
    }
    <g
      font-family={typeface}
      font-weight="bold"
      text-anchor="middle"
      paint-order="stroke"
      stroke={paper}
    >
      for i, label in drawing.labels key i {
        style = label.lettering
        <text
          class="label-{style.name}"
          x={hundredths(label.at.x)}
          y={hundredths(label.at.y)}
          dy="0.34em"
          font-size={if style == :ruler { ruler_size else style.size } else { style.size }}
          fill={label.color()}
          stroke-width={label.halo()}
        >
          {label.text}
        </text>
      }
    </g>
  </g>
}
