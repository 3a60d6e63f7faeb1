// What's drawn on and around a map: its axes, the roots, the traps and the traced paths.
import markup
import ./basins { Basins }
import ./canvas { Sketch, Spot, spot }
import ./complex { Complex }
import ./digits
import ./marks { trace_color }
import ./orbit { Orbit }
import ./report
import ./ticks
import ./view { View }

pub fn draw(map: Basins, traces: [Orbit]) -> List<Html> {
  view = map.view
  var parts = axes(view) + marks.draw(Plane { view }, map, traces)
  for k, orbit in traces {
    start = spot(view, orbit.path[0])
    parts.push(marks.ringed(start, report.trace_name(k), trace_color(k), is_below: true))
  }

  parts
}

data Plane { view: read View }

Plane is marks.Surface {
  fn place(self, z: Complex) -> Spot { spot(@view, z) }

  fn sketch_path(self, path: [Complex]) -> Sketch { line(@view, path) }

  fn sketch_lap(self, points: [Complex]) -> Sketch {
    // Going back over a single line would fill in its dashes.
    if points.size > 2 { line(@view, points + points[..1]) } else { line(@view, points) }
  }
}

fn line(view: View, points: [Complex]) -> Sketch {
  var sketch = Sketch()
  for k, z in points {
    sketch.add_dot(spot(view, z))
    if k > 0 { sketch.add_line(spot(view, points[k - 1]), spot(view, z)) }
  }

  sketch
}

// Labels the real axis below the map, and the imaginary one to its left.
fn axes(view: View) -> List<Html> {
  ticks.real_axis(view) + ticks.round_numbers(view.center.im, view.radius).map(im => {
    z = Complex(0.0, im)
    ticks.on_left(spot(view, z).y, digits.in_view(z, view.center, view.radius))
  })
}
