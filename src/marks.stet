// The marks that a map and a graph both have: the traps, the traced paths and the roots.
import markup
import ./basins { Basins }
import ./canvas { Sketch, Spot }
import ./complex { Complex }
import ./orbit { Orbit }
import ./report
import ./svg { paper }

const white = "#fff"
const cycle_dashes = "3 4"
const trace_colors: List<Text> = ["#fff36b", "#9ff9ff", "#ffc2e8"]

pub fn trace_color(index: Int) -> Text { trace_colors[index % trace_colors.size] }

// A map and a graph each have their own way to draw the same things.
pub trait Surface {
  place(self, z: Complex) -> Spot
  sketch_path(self, path: [Complex]) -> Sketch

  // Goes once around a cycle, given its points.
  sketch_lap(self, points: [Complex]) -> Sketch
}

pub fn draw(surface: any Surface, map: Basins, traces: [Orbit]) -> List<Html> {
  var parts = List<Html>()
  for trap in map.traps.first_items(report.max_listed_traps) {
    parts.push(surface.sketch_lap(map.solver.points(trap.cycle)).stroke(white, cycle_dashes))
  }

  for k, orbit in traces {
    parts.push(surface.sketch_path(orbit.path).stroke(trace_color(k)))
  }

  for k, root in map.solver.roots.distinct {
    if map.view.domain is :real_line and not root.is_real() { continue }
    parts.push(ringed(surface.place(root.at), "{k + 1}", white, is_below: false))
  }

  parts
}

// Rings a point, and names it beside the ring so that its pixel stays in sight.
pub fn ringed(at: Spot, name: Str, color: Str, is_below: Bool) -> Html {
  ring: Html = """
    <circle r='6' fill='none' stroke-width='3.5'/><circle r='6' fill='none' stroke='{color}' stroke-width='1.5'/>
    """
  named(at, ring, name, color, is_below)
}

pub fn named(at: Spot, mark: Html, name: Str, color: Str, is_below: Bool) -> Html {
  if not at.is_on_canvas() { return "" }

  """
    <g transform='translate({at.coordinates()})' stroke='{paper}' stroke-linejoin='round'>
    {mark}
    <text y='{if is_below { 21 } else { -11 }}' text-anchor='middle' font-size='14' font-weight='bold' fill='{color}' stroke-width='3' paint-order='stroke'>{name}</text>
    </g>

    """
}
