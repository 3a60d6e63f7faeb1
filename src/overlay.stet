// What's drawn on and around a map: its axes, the roots, the traps and the traced paths.
import markup
import ./basins { Basins }
import ./canvas { Sketch, Spot, spot }
import ./complex { Complex }
import ./orbit { Orbit }
import ./report
import ./svg { paper }
import ./ticks
import ./view { View }

pub const cycle_dashes = "3 4"
const trace_colors: List<Text> = ["#fff36b", "#9ff9ff", "#ffc2e8"]

pub fn trace_color(index: Int) -> Text { trace_colors[index % trace_colors.size] }

fn line(view: View, points: [Complex]) -> Sketch {
  var sketch = Sketch()
  for k, z in points {
    sketch.add_dot(spot(view, z))
    if k > 0 { sketch.add_line(spot(view, points[k - 1]), spot(view, z)) }
  }

  sketch
}

// Rings a point, and names it beside the ring so that its pixel stays in sight.
pub fn marker(at: Spot, name: Str, color: Str, is_below: Bool) -> Html {
  ring: Html = """
    <circle r='6' fill='none' stroke-width='3.5'/><circle r='6' fill='none' stroke='{color}' stroke-width='1.5'/>
    """
  named(at, ring, name, color, is_below)
}

pub fn named(at: Spot, mark: Html, name: Str, color: Str, is_below: Bool) -> Html {
  if not at.is_on_canvas() { return "" }

  """
    <g transform='translate({at.coordinates()})' stroke='{paper}' stroke-linejoin='round'>
    {mark}
    <text y='{if is_below { 21 } else { -11 }}' text-anchor='middle' font-size='14' font-weight='bold' fill='{color}' stroke-width='3' paint-order='stroke'>{name}</text>
    </g>

    """
}

pub fn marks(map: Basins, traces: [Orbit]) -> List<Html> {
  var parts = List<Html>()
  for trap in map.traps.first_items(report.max_listed_traps) {
    var lap = map.solver.points(trap.cycle)

    // Going back over a single line would fill in its dashes.
    if lap.size > 2 { lap.push(trap.cycle.anchor) }
    parts.push(line(map.view, lap).stroke("#fff", cycle_dashes))
  }

  for k, orbit in traces {
    parts.push(line(map.view, orbit.path).stroke(trace_color(k)))
  }

  for k, root in map.solver.roots.distinct {
    parts.push(marker(spot(map.view, root.at), "{k + 1}", "#fff", is_below: false))
  }

  for k, orbit in traces {
    start = spot(map.view, orbit.path[0])
    parts.push(marker(start, report.trace_name(k), trace_color(k), is_below: true))
  }

  parts
}

// Labels the real axis below the map, and the imaginary one to its left.
pub fn axes(view: View) -> List<Html> {
  digits = report.digits_for(view.center, view.radius)
  ticks.real_axis(view) + ticks.round_numbers(view.center.im, view.radius).map(im => {
    z = Complex(0.0, im)
    ticks.on_left(spot(view, z).y, z.format(digits))
  })
}
