// Lays out the maps side by side, each with its counts, under one list of the roots.
import markup
import ./basins { Basins }
import ./canvas { canvas_size }
import ./complex { Complex }
import ./graph { Graph }
import ./marks
import ./overlay
import ./palette { Rgb, Shading }
import ./plot
import ./report
import ./roots { Roots }
import ./study { Study }
import ./svg { Block, Style, char_width, faint_ink }

const margin = 40
const swatch_width = 18
const strip_height = 32

// Swatches show the shade that's typical of a map.
const swatch_shade = 5

pub fn draw(study: Study) -> Text {
  width = study.maps.size * (canvas_size + margin) - margin
  var page = heading(study, width)
  page.append(root_legend(study.request.roots, width))
  page.height += 14

  graph = if study.request.view.domain is :real_line { some(Graph(study.request)) } else { none }
  var tallest = 0
  for k, map in study.maps {
    column = panel(map, study.request.starts, graph)
    page.parts.push(column.at(k * (canvas_size + margin), page.height))
    tallest = max(tallest, column.height)
  }

  svg.document(
    width + 2 * margin,
    page.height + tallest + 2 * margin,
    "Which root wins: {study.request.title}",
    page.at(margin, margin),
  )
}

fn heading(study: Study, width: Int) -> Block {
  var block = Block {}
  title = svg.shortened(study.request.title, width / (2 * char_width))
  block.parts.push(svg.text(0, block.new_line(24), title, Style { size: 26 }))
  block.height += 6
  block.add_paragraph(report.setting(study.request), width, Style { color: faint_ink })
  block.height += 6
  block
}

fn root_legend(roots: Roots, width: Int) -> Block {
  var block = Block {}
  var x = 0, baseline = block.new_line()
  for k in 0..roots.distinct.size {
    label = "root {k + 1} = {report.root_value(roots, k)}"
    needed = swatch_width + label.char_count() * char_width
    if x > 0 and x + needed > width {
      x = 0
      baseline = block.new_line()
    }

    block.parts.push(svg.swatch(x, baseline, palette.color(:root(k), swatch_shade)))
    block.parts.push(svg.text(x + swatch_width, baseline, label))
    x += needed + 12
  }

  block
}

fn shade_legend(shading: Shading) -> Block {
  var block = Block {}
  baseline = block.new_line(26)
  left = 128
  faint = Style { color: faint_ink }
  block.parts.push(svg.text(0, baseline, "{shading.fewest} or fewer steps", faint))
  for shade in 0..palette.shade_count {
    color = palette.color(:root(0), shade).hex()
    block.parts.push(
      "<rect x='{left + 8 * shade}' y='{baseline - 11}' width='8' height='12' fill='{color}'/>\n"
    )
  }

  block.parts.push(
    svg.text(left + 8 * palette.shade_count + 8, baseline, "{shading.most} or more", faint)
  )
  block.height += 6
  block
}

// A study of the real line has a graph, which takes the map's place.
fn panel(map: Basins, starts: [Complex], graph: Graph?) -> Block {
  traces = starts.map(start => map.solver.follow(start))
  shading = Shading.fit(map.pixels)
  var block = Block {}
  title = svg.shortened(map.solver.method.title(), 48)
  block.parts.push(svg.text(0, block.new_line(26), title, Style { size: 18 }))
  block.height += 6
  if graph is some(shared) {
    block.append(Block { parts: plot.draw(shared, map, traces), height: canvas_size + 26 })
    block.append(Block { parts: [strip_frame(), image(map, shading)], height: strip_height })
    block.append(plot.halfway_ticks(map.solver.roots, map.view))
  } else {
    parts = [image(map, shading)] + overlay.draw(map, traces)
    block.append(Block { parts, height: canvas_size + 22 })
  }

  block.append(shade_legend(shading))
  block.append(count_table(map))
  block.height += 6
  block.add_paragraph(report.strays(map), canvas_size)
  for k, orbit in traces {
    verdict = "{report.trace_name(k)}: {report.verdict(map, orbit)}"
    block.add_paragraph(verdict, canvas_size, Style { color: marks.trace_color(k) })
  }

  block
}

fn pixel_colors(map: Basins, shading: Shading) -> List<Rgb> {
  claim result.size == map.pixels.size

  // A pixel has a hue if it reached a root, and is gray if it didn't.
  claim every k in 0..result.size {
    result[k].is_gray() == (map.pixels[k].ending is not :root(_))
  }

  // That hue is its own root's, and no other root's.
  claim every k in 0..result.size {
    every root: Int {
      result[k].is_shade_of(root) == (map.pixels[k].ending is :root(own) and own == root)
    }
  }

  // Its shade is for the number of steps in the trace from its middle.
  claim every k in 0..result.size {
    orbit = map.solver.follow(map.view.guess(k))
    result[k] == palette.color(orbit.ending, shading.shade(orbit.path.size - 1))
  }

  map.pixels.map(pixel => palette.color(pixel.ending, shading.shade(pixel.steps)))
}

// Draws a map's pixels, or stretches the real line's single row of them into a strip.
fn image(map: Basins, shading: Shading) -> Html {
  side = map.view.side
  pixels = svg.raster(pixel_colors(map, shading), side)
  (class, height, rows, aspect): (Str, Int, Int, Str?) = match map.view.domain {
    :plane => ("map", canvas_size, side, none)
    :real_line => ("strip", strip_height, 1, "none")
  }

  """
    <svg class='{class}' width='{canvas_size}' height='{height}' viewBox='0 0 {side} {rows}' preserveAspectRatio='{aspect}' shape-rendering='crispEdges'>
    {pixels}</svg>

    """
}

// The frame shows where the strip is when its guesses are black.
fn strip_frame() -> Html {
  "<rect x='-0.5' y='-0.5' width='{canvas_size + 1}' height='{strip_height + 1}' fill='none' stroke='{faint_ink}'/>\n"
}

fn count_table(map: Basins) -> Block {
  var block = Block {}
  for row in report.rows(map) {
    baseline = block.new_line()
    indent = if row.is_detail { swatch_width } else { 0 }
    style = Style { color: if row.is_detail { faint_ink } else { svg.ink } }
    if row.ending is some(ending) {
      block.parts.push(svg.swatch(indent, baseline, palette.color(ending, swatch_shade)))
    }

    right = Style { ..style, anchor: :end }
    block.parts.push(svg.text(indent + swatch_width, baseline, svg.shortened(row.label, 52), style))
    block.parts.push(svg.text(canvas_size - 56, baseline, row.pixels.with_commas(), right))
    block.parts.push(svg.text(canvas_size, baseline, report.share(row.pixels, map), right))
  }

  block
}
