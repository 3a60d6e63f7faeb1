// Puts a study into words.
import unicode
import ./basins { Basins }
import ./cycle { Cycle }
import ./digits
import ./orbit { Doubt, Ending, Orbit, Solver }
import ./roots { Roots }
import ./stretches { Stretch }
import ./study { Request, Study }
import ./view { View }

// A line of a map's counts. `ending` stands for the pixels that it counts, if they look alike.
pub data Row { label: Text, pixels: Int, ending: Ending?, is_detail: Bool = false }

pub const max_listed_traps = 4
const max_listed_points = 4
const line_width = 100

pub fn text(study: Study) -> Text {
  request = study.request
  var out = "Roots of {request.title}\n"
  for k in 0..request.roots.distinct.size {
    out += "  root {k + 1} = {root_value(request.roots, k)}\n"
  }

  out += "\n{setting(request)}\n"
  for map in study.maps {
    out += "\n{map.solver.method.title()}\n{count_table(map)}  {strays(map)}\n"
    if map.view.domain is :real_line { out += stretch_lines(map) }
  }

  for k, start in request.starts {
    for map in study.maps {
      orbit = map.solver.follow(start)
      out += "\nTrace {trace_name(k)} by {map.solver.method.title()}\n"
      out += "  {verdict(map, orbit)}\n{path_lines(map.solver.roots, orbit)}"
    }
  }

  out
}

pub fn root_value(roots: Roots, k: Int) -> Text {
  root = roots.distinct[k]
  value = digits.root(root.at, roots.gap(k))
  if root.multiplicity == 1 { value } else { "{value} (multiplicity {root.multiplicity})" }
}

pub fn setting(request: Request) -> Text {
  view = request.view
  center = digits.in_view(view.center, view.center, view.radius)
  radius = digits.real(view.radius)
  limit = request.max_steps.with_noun("step", "steps")
  guesses = match view.domain {
    :plane => "{view.side} x {view.side} guesses"
    :real_line => view.side.with_noun("real guess", "real guesses")
  }

  tolerance = request.tolerance.map(length => ", tolerance {digits.real(length)}")
  "{guesses}, center {center}, radius {radius}, at most {limit} each{tolerance else ""}"
}

// The rows that aren't details add up to the map's size.
pub fn rows(map: Basins) -> List<Row> {
  claim result.sum(row => if row.is_detail { 0 } else { row.pixels }) == map.view.pixel_count()

  // Each root's row has its own count, and the ending that its swatch is colored by.
  claim result.size >= map.counts.by_root.size and every k, pixels in map.counts.by_root {
    result[k].pixels == pixels and result[k].ending is some(:root(root)) and root == k
  }

  var all = List<Row>()
  for k, pixels in map.counts.by_root {
    invariant all.sum(row => if row.is_detail { 0 } else { row.pixels })
      == map.counts.by_root[..k].sum()

    all.push(Row { label: "root {k + 1}{root_note(map, k)}", pixels, ending: :root(k) })
  }

  all.push(Row { label: "cycles", pixels: map.counts.cycles, ending: none })
  all += trap_details(map)
  all.push(Row { label: "undecided", pixels: map.counts.undecided, ending: none })
  all + doubt_details(map)
}

fn root_note(map: Basins, k: Int) -> Text {
  root = map.solver.roots.distinct[k]
  if map.view.domain is :real_line and not root.is_real() { return " (not real)" }
  if map.solver.method.attracts(root.multiplicity) { "" } else { " (doesn't attract)" }
}

fn trap_details(map: Basins) -> List<Row> {
  claim every row in result { row.is_detail }

  var details = List<Row>(), unlisted = map.counts.cycles
  for trap in map.traps.first_items(max_listed_traps) {
    details.push(detail(cycle_label(map.solver, trap.cycle), trap.pixels, :cycle(trap.cycle)))
    unlisted -= trap.pixels
  }

  if unlisted > 0 { details.push(detail("other cycles", unlisted, none)) }

  details
}

fn doubt_details(map: Basins) -> List<Row> {
  claim every row in result { row.is_detail }

  var details = List<Row>()
  for doubt in Doubt.all {
    pixels = map.count_doubt(doubt)
    if pixels > 0 { details.push(detail(doubt.label, pixels, :undecided(doubt))) }
  }

  details
}

fn detail(label: Str, pixels: Int, ending: Ending?) -> Row {
  Row { label, pixels, ending, is_detail: true }
}

fn cycle_label(solver: Solver, cycle: Cycle) -> Text {
  listed = digits.cycle_points(solver.points(cycle), max_listed_points)
  more = if cycle.period > max_listed_points { " → …" } else { "" }
  "period {cycle.period}: {listed.join(" → ")}{more}"
}

fn count_table(map: Basins) -> Text {
  total = Row { label: "total", pixels: map.view.pixel_count(), ending: none }
  cells = (rows(map) + [total]).map(row => {
    indent = if row.is_detail { "    " } else { "  " }
    line: List<Text> = ["{indent}{row.label}", row.pixels.with_commas(), share(row.pixels, map)]
    line
  })

  unicode.format_table(cells, [:left, :right, :right])
}

pub fn share(pixels: Int, map: Basins) -> Text {
  percent = (100.0 * F64(pixels) / F64(map.view.pixel_count())).to_fixed(1)
  if pixels > 0 and percent == "0.0" { "<0.1%" } else { "{percent}%" }
}

pub fn strays(map: Basins) -> Text {
  "{share(map.count_strays(), map)} of guesses reach a root that isn't their nearest."
}

fn stretch_lines(map: Basins) -> Text {
  all = stretches.find(map.pixels)
  listed = stretches.longest(all)
  lines = listed.map(run => "  {stretch_line(map.view, run)}\n").join("")
  others = all.size - listed.size
  if others == 0 { return lines }

  "{lines}  and {others.with_noun("other stretch", "other stretches")}\n"
}

fn stretch_line(view: View, run: Stretch) -> Text {
  to_last = if run.last == run.first { "" } else { " to {real_guess(view, run.last)}" }
  fate = match run.fate {
    :root(root) => "root {root + 1} in {step_range(run.fewest, run.most)}"
    :cycle(period) => "cycle of period {period}"
    :undecided(doubt) => "{doubt.label}"
  }

  "{real_guess(view, run.first)}{to_last}: {fate}"
}

fn step_range(fewest: Int, most: Int) -> Text {
  if fewest == most { return most.with_noun("step", "steps") }

  "{fewest.with_commas()} to {most.with_commas()} steps"
}

fn real_guess(view: View, pixel: Int) -> Text {
  neighbors = [pixel - 1, pixel + 1].filter(k => 0 <= k < view.side).map(k => view.guess(k))
  digits.stretch_end(view.guess(pixel), neighbors)
}

// Traces are lettered A to Z, then AA, AB and so on, since the roots have the numbers.
pub fn trace_name(index: Int) -> Text {
  letter = Char(u8('A' + index % 26))
  if index < 26 { "{letter}" } else { "{trace_name(index / 26 - 1)}{letter}" }
}

expect [0, 25, 26, 702].map(index => trace_name(index)) == ["A", "Z", "AA", "AAA"]

pub fn verdict(map: Basins, orbit: Orbit) -> Text {
  solver = map.solver
  start = orbit.path[0]
  steps = orbit.steps().with_noun("step", "steps")
  fate = match orbit.ending {
    :root(root) => {
      nearer = solver.roots.nearer_than(root, start, map.view.domain)
      aside = nearer.map(k => ", though root {k + 1} was nearer")
      "reaches root {root + 1} in {steps}{aside else ""}"
    }
    :cycle(cycle) => "circles forever, with {cycle_label(solver, cycle)}"
    :undecided(:ran_away) if orbit.steps() == solver.max_steps => "is running away after {steps}"
    :undecided(:ran_away) => "runs away: step {orbit.steps() + 1} divides by zero or overflows"
    :undecided(:out_of_steps) => "is still undecided after {steps}"
    :undecided(:rounding) => "is lost to rounding after {steps}"
  }

  "{digits.start(start)} {fate}."
}

fn path_lines(roots: Roots, orbit: Orbit) -> Text {
  var lines = "", line = " "
  for k, z in orbit.path {
    stride = z.distance(orbit.path[max(k - 1, 0)])
    guess = digits.path_guess(z, stride, roots.gap(roots.nearest(z)))
    if line.char_count() + guess.size + 3 > line_width { lines += "{replace(edit line, " ")}\n" }

    line += if k == 0 { " {guess}" } else { " → {guess}" }
  }

  "{lines}{line}\n"
}
