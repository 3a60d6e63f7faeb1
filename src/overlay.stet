// What's drawn on and around a map: its axes, the roots, the traps and the traced paths.
import markup
import ./basins { Basins }
import ./complex { Complex }
import ./orbit { Orbit }
import ./report
import ./svg { Style, faint_ink, paper }
import ./view { View }

// A map is always this wide in the layout, and more pixels only make it finer.
pub const map_size = 480

pub const extent = F64(map_size)
pub const cycle_dashes = "3 4"
const trace_colors: List<Text> = ["#fff36b", "#9ff9ff", "#ffc2e8"]

pub fn trace_color(index: Int) -> Text { trace_colors[index % trace_colors.size] }

// A place in the layout, from the map's top left. It may be far outside the map.
pub data Spot { x: F64, y: F64 }

pub Spot is vector

pub fn spot(view: View, z: Complex) -> Spot {
  (across, down) = view.locate(z)
  Spot { x: across, y: down } * extent
}

pub fn Spot.is_on_map(self) -> Bool { 0.0 <= @x <= extent and 0.0 <= @y <= extent }

pub fn Spot.coordinates(self) -> Text { "{@x.to_fixed(1)} {@y.to_fixed(1)}" }

fn Spot.flipped(self) -> Spot { Spot { x: @y, y: @x } }

// Returns the part of a line that's on the map. Viewers drop a line whose end is very far away.
pub fn clip(from: Spot, to: Spot) -> (Spot, Spot)? {
  (a, b) = try clip_across(from, to)
  (c, d) = try clip_across(a.flipped(), b.flipped())
  (c.flipped(), d.flipped())
}

fn clip_across(from: Spot, to: Spot) -> (Spot, Spot)? {
  if max(from.x, to.x) < 0.0 or min(from.x, to.x) > extent { return none }

  // Measuring from the nearer end keeps the digits that the farther one has lost.
  near = if from.x.abs() < to.x.abs() { from } else { to }
  rise = (to.y - from.y) / (to.x - from.x)
  (slide(from, near, rise), slide(to, near, rise))
}

fn slide(end: Spot, near: Spot, rise: F64) -> Spot {
  x = end.x.clamp(0.0, extent)
  if x == end.x { end } else { Spot { x, y: near.y + rise * (x - near.x) } }
}

// The lines and dots of one path, as far as they're on the map.
pub type Sketch { joins: Text, dots: Text }

pub fn Sketch.new() -> Sketch { Sketch { joins: "", dots: "" } }

pub fn Sketch.add_dot(edit self, at: Spot) {
  if at.is_on_map() { @dots += "M{at.coordinates()}h0" }
}

pub fn Sketch.add_line(edit self, start: Spot, end: Spot) {
  (from, to) = clip(start, end) else return
  @joins += "M{from.coordinates()}L{to.coordinates()}"
}

// Gives it a dark edge, so that it shows on any color.
pub fn Sketch.stroke(self, color: Str, dashes: Str = "none") -> Html {
  """
    <g fill='none' stroke-linecap='round'>
    <path d='{@joins}' stroke='{paper}' stroke-width='3.2' stroke-opacity='0.7'/>
    <path d='{@dots}' stroke='{paper}' stroke-width='7.5'/>
    <path d='{@joins}' stroke='{color}' stroke-width='1.4' stroke-dasharray='{dashes}'/>
    <path d='{@dots}' stroke='{color}' stroke-width='5'/>
    </g>

    """
}

fn line(view: View, points: [Complex]) -> Sketch {
  var sketch = Sketch()
  for k, z in points {
    sketch.add_dot(spot(view, z))
    if k > 0 { sketch.add_line(spot(view, points[k - 1]), spot(view, z)) }
  }

  sketch
}

// Rings a point, and names it beside the ring so that its pixel stays in sight.
pub fn marker(at: Spot, name: Str, color: Str, is_below: Bool) -> Html {
  ring: Html = """
    <circle r='6' fill='none' stroke-width='3.5'/><circle r='6' fill='none' stroke='{color}' stroke-width='1.5'/>
    """
  named(at, ring, name, color, is_below)
}

pub fn named(at: Spot, mark: Html, name: Str, color: Str, is_below: Bool) -> Html {
  if not at.is_on_map() { return "" }

  """
    <g transform='translate({at.coordinates()})' stroke='{paper}' stroke-linejoin='round'>
    {mark}
    <text y='{if is_below { 21 } else { -11 }}' text-anchor='middle' font-size='14' font-weight='bold' fill='{color}' stroke-width='3' paint-order='stroke'>{name}</text>
    </g>

    """
}

pub fn marks(map: Basins, traces: [Orbit]) -> List<Html> {
  var parts = List<Html>()
  for trap in map.traps.first_items(report.max_listed_traps) {
    var lap = map.solver.points(trap.cycle)

    // Going back over a single line would fill in its dashes.
    if lap.size > 2 { lap.push(trap.cycle.anchor) }
    parts.push(line(map.view, lap).stroke("#fff", cycle_dashes))
  }

  for k, orbit in traces {
    parts.push(line(map.view, orbit.path).stroke(trace_color(k)))
  }

  for k, root in map.solver.roots.distinct {
    parts.push(marker(spot(map.view, root.at), "{k + 1}", "#fff", is_below: false))
  }

  for k, orbit in traces {
    start = spot(map.view, orbit.path[0])
    parts.push(marker(start, report.trace_name(k), trace_color(k), is_below: true))
  }

  parts
}

const tick_style = Style { size: 11, color: faint_ink, anchor: :middle }

// Labels the real axis below the map, and the imaginary one to its left.
pub fn axes(view: View) -> List<Html> {
  digits = report.digits_for(view.center, view.radius)
  real_axis(view) + ticks(view.center.im, view.radius).map(im => {
    z = Complex(0.0, im)
    left_tick(spot(view, z).y, z.format(digits))
  })
}

pub fn real_axis(view: View) -> List<Html> {
  var parts = List<Html>()
  digits = report.digits_for(view.center, view.radius)
  for re in ticks(view.center.re, view.radius) {
    z = Complex(re, 0.0)
    x = spot(view, z).x.to_fixed(1)
    label = svg.text(0, 17, z.format(digits), tick_style)
    parts.push(
      "<g transform='translate({x} {map_size})'><path d='M0 0v5' stroke='{faint_ink}'/>{label}</g>"
    )
  }

  parts
}

pub fn left_tick(y: F64, name: Str) -> Html {
  // A long label is turned on its side, to fit between two maps.
  label: Html = if name.size <= 5 {
    svg.text(-8, 4, name, Style { ..tick_style, anchor: :end })
  } else {
    "<g transform='rotate(-90)'>{svg.text(0, -9, name, tick_style)}</g>"
  }

  "<g transform='translate(0 {y.to_fixed(1)})'><path d='M0 0h-5' stroke='{faint_ink}'/>{label}</g>"
}

// Returns a few round numbers that are within `radius` of `middle`.
pub fn ticks(middle: F64, radius: F64) -> List<F64> {
  wanted = radius / 2.5
  power = F64(10).pow(wanted.log10().floor())
  spacing = power * ([1.0, 2.0, 5.0].first_where(factor => factor * power >= wanted) else 10.0)
  first = ((middle - radius) / spacing).ceil()
  List.filled_by(6, k => (first + F64(k)) * spacing).filter(tick => tick <= middle + radius)
}

expect ticks(0.0, 2.1) == [-2.0, -1.0, 0.0, 1.0, 2.0]
expect ticks(100.0, 7.0) == [95.0, 100.0, 105.0]

test "a line is cut at the map's edge, however far it goes" {
  inside = Spot { x: 100.0, y: 200.0 }
  near = Spot { x: 100.0, y: 300.0 }
  expect clip(inside, near) == (inside, near)
  expect clip(Spot { x: -1e90, y: -1e90 }, inside) == (Spot { x: 0.0, y: 100.0 }, inside)
  expect clip(inside, Spot { x: 100.0, y: 1e90 }) == (inside, Spot { x: 100.0, y: 480.0 })
  expect clip(Spot { x: -50.0, y: 10.0 }, Spot { x: 10.0, y: -50.0 }) is none
}
