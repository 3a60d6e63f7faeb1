// What's drawn in the real line's panel: the graph, its real roots, the traps and the traced steps.
import markup
import ./basins { Basins }
import ./canvas { Sketch, Spot, canvas_size, extent }
import ./complex { Complex }
import ./graph { Graph }
import ./marks { trace_color }
import ./orbit { Orbit, Solver }
import ./report
import ./roots { Roots }
import ./svg { Block, Style, faint_ink, ink }
import ./ticks
import ./view { View }

const panel_color = "#22252d"
const max_numbered = 5
const number_char_width = 11.0

fn down(graph: Graph, height: F64) -> F64 {
  extent * (graph.top - height) / (graph.top - graph.bottom)
}

fn on_axis(graph: Graph, view: View, z: Complex) -> Spot {
  Spot { x: canvas.spot(view, z).x, y: down(graph, 0.0) }
}

pub fn draw(graph: Graph, map: Basins, traces: [Orbit]) -> List<Html> {
  view = map.view
  marked = marks.draw(Panel { graph, view, solver: map.solver }, map, traces)
  axes(graph, view) + [curve(graph)] + marked + guess_numbers(graph, view, traces)
}

data Panel { graph: read Graph, view: read View, solver: read Solver }

Panel is marks.Surface {
  fn place(self, z: Complex) -> Spot { on_axis(@graph, @view, z) }

  fn sketch_path(self, path: [Complex]) -> Sketch { steps(@graph, @view, path) }

  fn sketch_lap(self, points: [Complex]) -> Sketch {
    steps(@graph, @view, points + [@solver.next(points[points.size - 1])])
  }
}

// Draws each step from its guess to the curve, and then straight to the next guess.
fn steps(graph: Graph, view: View, path: [Complex]) -> Sketch {
  var sketch = Sketch()
  for k, guess in path {
    foot = on_axis(graph, view, guess)
    sketch.add_dot(foot)
    next = on_axis(graph, view, path.get(k + 1) else break)

    // The height may be infinite, so lines are cut at the top or bottom before it becomes a place.
    height = graph.height(guess.re)
    shown = height.clamp(graph.bottom, graph.top)
    var turn = Spot { x: foot.x, y: down(graph, shown) }
    sketch.add_line(foot, turn)
    if shown == height {
      sketch.add_dot(turn)
    } else {
      turn.x = next.x + (foot.x - next.x) * (shown / height)
    }

    // Going back over a single line would fill in its dashes.
    if next != foot { sketch.add_line(turn, next) }
  }

  sketch
}

// Rings each start, and numbers the first guesses. If two numbers would meet, the lower stays.
fn guess_numbers(graph: Graph, view: View, traces: [Orbit]) -> List<Html> {
  var parts = List<Html>(), taken = List<(F64, F64)>()
  for n in 0..max_numbered {
    for k, orbit in traces {
      at = on_axis(graph, view, orbit.path.get(n) else continue)
      if not at.is_on_canvas() { continue }

      name = "{report.trace_name(k)}{n}"
      reach = F64(name.size) * number_char_width / 2.0
      has_room = taken.all(((left, right)) => right <= at.x - reach or at.x + reach <= left)
      if has_room { taken.push((at.x - reach, at.x + reach)) }

      if n == 0 {
        parts.push(
          marks.ringed(at, if has_room { name } else { "" }, trace_color(k), is_below: true)
        )
      } else if has_room {
        parts.push(marks.named(at, "", name, trace_color(k), is_below: true))
      }
    }
  }

  parts
}

fn axes(graph: Graph, view: View) -> List<Html> {
  level = down(graph, 0.0).to_fixed(1)
  name = Style { color: faint_ink }
  frame: Html = """
    <rect class='graph' width='{canvas_size}' height='{canvas_size}' fill='{panel_color}'/>
    <path class='axis' d='M0 {level}H{canvas_size}' stroke='{faint_ink}'/>
    {svg.text(6, 16, "p(x)", name)}{svg.text(canvas_size - 12, canvas_size - 6, "x", name)}
    """
  heights = ticks.round_numbers((graph.top + graph.bottom) / 2.0, (graph.top - graph.bottom) / 2.0)
  [frame]
    + ticks.real_axis(view)
    + heights.map(height => ticks.on_left(down(graph, height), graph.label(height)))
}

fn curve(graph: Graph) -> Html {
  // A height may be infinite. From this far out, the curve meets the edge within the same sample.
  spots = graph.curve.map(point => {
    Spot { x: extent * point.across, y: down(graph, point.height).clamp(-1e6, 1e6) }
  })

  var outline = "", pen: Spot? = none
  for k in 1..spots.size {
    (from, to) = canvas.clip(spots[k - 1], spots[k]) else continue
    if pen != from { outline += "M{from.coordinates()}" }
    outline += "L{to.coordinates()}"
    pen = to
  }

  "<path class='curve' d='{outline}' fill='none' stroke='{ink}' stroke-width='2' stroke-linejoin='round'/>\n"
}

// Goes below the strip, and marks where one real root stops being the nearest.
pub fn halfway_ticks(roots: Roots, view: View) -> Block {
  real = roots.distinct.filter(root => root.is_real())
  var outline = ""
  for k in 1..real.size {
    x = canvas.spot(view, (real[k - 1].at + real[k].at) / 2.0).x
    if 0.0 <= x <= extent { outline += "M{x.to_fixed(1)} 0v9" }
  }

  if outline.is_empty() { return Block {} }

  var block = Block { height: 6 }
  block.parts.push("<path class='halfway' d='{outline}' stroke='{ink}' stroke-width='2'/>\n")
  block.add_paragraph("Ticks are halfway between real roots.", canvas_size, Style {
    color: faint_ink,
  })

  block
}
