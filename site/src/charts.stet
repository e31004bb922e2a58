// Charts of how many pieces are busy through the evening. The shapes are SVG, which stretches to
// fit, and the labels are HTML, so that they stay readable on a phone.
import ../../share/clock { clock_time }
import ../../share/demand { Load, Peak }
import ../../share/model { Piece }
import ./plot { Frame }

// `shapes` is drawn in the SVG, and `children` over it.
pub view Chart(frame: Frame, label: Str, shapes: view(), children: view(), ...div) {
  <div class="chart">
    <div class="plot" ...>
      for count in frame.grid_counts() {
        <div class="grid-line" style.bottom="{frame.up(count)}%" aria-hidden="true">
          <span>{count}</span>
        </div>
      }
      <svg viewBox={frame.view_box()} preserveAspectRatio="none" role="img" aria-label={label}>
        shapes()
      </svg>
      <Hours frame={frame}/>
      children()
    </div>
  </div>
}

view Hours(frame: Frame) {
  for hour in frame.hours() {
    <span class="hour" style.left="{frame.across(hour)}%" aria-hidden="true">
      {clock_time(hour)}
    </span>
  }
}

pub data Layer { load: Load, color: Literal }

// Layers piled on one another, with a minute that can be chosen by pointing or with a slider.
// When the mouse leaves, none is chosen. `most` is outlined behind them.
pub view StackedChart(
  layers: [Layer],
  frame: Frame,
  label: Str,
  minute: Int,
  on.choose: Int?,
  most: Load? = none,
  children: view() = view() {},
) {
  live tops = plot.stacked(layers.map(layer => layer.load))

  <Chart
    frame={frame}
    label={label}
    class="tall"
    on.pointermove={on.choose(frame.minute_at(event.x / event.width))}
    on.pointerleave={if not event.touch { on.choose(none) }}
  >
    view shapes() {
      if most is some(load) { <path class="most" d={plot.outline(load)}/> }

      // The highest goes at the back, so that each layer covers the part that isn't the next one's.
      for index in reverse 0..layers.size {
        <path class="layer" d={plot.outline(@tops[index])} fill={layers[index].color}/>
      }
    }
    children()
    <div class="cursor" style.left="{frame.across(minute)}%"><span>{clock_time(minute)}</span></div>
  </Chart>
  <input
    class="scrubber screen-only"
    type="range"
    aria-label="Time of the evening"
    aria-valuetext={clock_time(minute)}
    min={frame.first}
    max={frame.end - 1}
    value={minute}
    on.input={on.choose(value)}
  />
}

// The highest of a piece's lines, which its chart has to have room for.
pub fn supply(piece: Piece) -> Int { piece.details.existing + piece.agreed }

// A line at how many exist, and another at how many will once the agreed ones arrive.
pub view SupplyLines(piece: Piece, frame: Frame) {
  if piece.details.existing > 0 {
    <div class="supply" style.bottom="{frame.up(piece.details.existing)}%">
      <span>"{piece.details.existing} exist"</span>
    </div>
  }
  if piece.agreed > 0 {
    <div class="supply agreed" style.bottom="{frame.up(supply(piece))}%">
      <span>"{supply(piece)} with agreed"</span>
    </div>
  }
}

// One piece's evening on time, with an outline of the most that could be busy. Charts that are
// given the same `evening` cover the same hours.
pub view PieceChart(piece: Piece, load: Load, most: Load, peak: Peak, evening: [Load]) {
  live frame = plot.frame_for(evening, max(peak.count, supply(piece)))

  <Chart frame={@frame} label="{piece.details.name} in use, at most {peak.count} at once">
    view shapes() {
      if most != load { <path class="most" d={plot.outline(most)}/> }
      <path class="area" d={plot.outline(load)} fill={piece.details.glaze.color}/>
    }
    <SupplyLines piece={piece} frame={@frame}/>
    if peak.count > 0 {
      <span
        class="peak"
        style.left="{@frame.across(peak.minute)}%"
        style.bottom="{@frame.up(peak.count)}%"
      >
        {peak.count}
      </span>
    }
  </Chart>
}
