// What's drawn in the real line's panel: the graph, its axes and the real roots.
import markup
import ./basins { Basins }
import ./complex { Complex }
import ./graph { Graph }
import ./overlay { Spot, extent, map_size }
import ./roots { Roots }
import ./svg { Block, Style, faint_ink, ink }
import ./view { View }

const panel_color = "#22252d"

fn down(graph: Graph, height: F64) -> F64 {
  extent * (graph.top - height) / (graph.top - graph.bottom)
}

fn on_axis(graph: Graph, view: View, z: Complex) -> Spot {
  Spot { x: overlay.spot(view, z).x, y: down(graph, 0.0) }
}

pub fn draw(graph: Graph, map: Basins) -> List<Html> {
  var parts = axes(graph, map.view)
  parts.push(curve(graph))
  for k, root in map.solver.roots.distinct {
    if not root.is_real() { continue }
    parts.push(
      overlay.marker(on_axis(graph, map.view, root.at), "{k + 1}", "#fff", is_below: false)
    )
  }

  parts
}

fn axes(graph: Graph, view: View) -> List<Html> {
  level = down(graph, 0.0).to_fixed(1)
  name = Style { color: faint_ink }
  frame: Html = """
    <rect class='graph' width='{map_size}' height='{map_size}' fill='{panel_color}'/>
    <path class='axis' d='M0 {level}H{map_size}' stroke='{faint_ink}'/>
    {svg.text(6, 16, "p(x)", name)}{svg.text(map_size - 12, map_size - 6, "x", name)}
    """
  heights = overlay.ticks((graph.top + graph.bottom) / 2.0, (graph.top - graph.bottom) / 2.0)
  [frame]
    + overlay.real_axis(view)
    + heights.map(height => overlay.left_tick(down(graph, height), graph.label(height)))
}

fn curve(graph: Graph) -> Html {
  // A height may be infinite. From this far out, the curve meets the edge within the same sample.
  spots = graph.curve.map(point => {
    Spot { x: extent * point.across, y: down(graph, point.height).clamp(-1e6, 1e6) }
  })

  var outline = "", pen: Spot? = none
  for k in 1..spots.size {
    (from, to) = overlay.clip(spots[k - 1], spots[k]) else continue
    if pen != from { outline += "M{from.coordinates()}" }
    outline += "L{to.coordinates()}"
    pen = to
  }

  "<path class='curve' d='{outline}' fill='none' stroke='{ink}' stroke-width='2' stroke-linejoin='round'/>\n"
}

// Goes below the strip, and marks where one real root stops being the nearest.
pub fn halfway_ticks(roots: Roots, view: View) -> Block {
  real = roots.distinct.filter(root => root.is_real())
  var marks = ""
  for k in 1..real.size {
    x = overlay.spot(view, (real[k - 1].at + real[k].at) / 2.0).x
    if 0.0 <= x <= extent { marks += "M{x.to_fixed(1)} 0v9" }
  }

  if marks.is_empty() { return Block {} }

  var block = Block { height: 6 }
  block.parts.push("<path class='halfway' d='{marks}' stroke='{ink}' stroke-width='2'/>\n")
  block.add_paragraph("Ticks are halfway between real roots.", map_size, Style { color: faint_ink })
  block
}
