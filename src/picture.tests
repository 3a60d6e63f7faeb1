// These tests read the finished SVG back, as a viewer would, and set its parts beside each other.
import ./canvas { Spot, read_number, read_spots }
import ./complex
import ./formula { max_degree, parse }
import ./method { method_of }
import ./orbit { Doubt }
import ./study { request_of }
import ./textbook { Textbook }
import ./view { Domain }

const side = 21

// Between them, these have traps, a repeated root, each kind of undecided pixel, and 64 roots.
fn each_study() -> Study {
  title = each("z^3 - 2z + 2", "(z - i)^2 (z^4 - 1)", "z^4 - 1", "z^64 - 1")
  methods = [method_of(:halley), method_of(:newton), method_of(:newton, "0.6 + 0.2i")]
  starts = [Complex(0.3, 0.8), Complex(-0.9, 0.1)]
  Study(
    request_of(title, :plane, center: "0", radius: "1.3125", side, methods, max_steps: 60, starts)
  )
}

fn between(text: Str, before: Str, after: Str) -> Str {
  (_, some(rest)) = text.cut_text(before) else panic("{before} is missing")
  (inside, some(_)) = rest.cut_text(after) else panic("{after} is missing")
  inside
}

fn whole(digits: Str) -> Int { digits.replace(",", "").to_int() else panic("not a number") }

fn fill(element: Str) -> Text { between(element, "fill='", "'") }

fn words(element: Str) -> Text { between(element, ">", "<") }

// Returns the heading, and then each method's part of the picture from its title on.
fn sections(study: Study) -> List<Text> {
  draw(study).split_text("font-size='18'").map(section => Text(section))
}

// Returns the color of each pixel of the section's map, in rows from the top left.
fn painted(section: Str, class: Str = "map", rows: Int = side) -> List<Text> {
  var colors = List.filled(rows * side, Text(""))
  for path in between(section, "class='{class}'", "</svg>").lines()[1..] {
    for run in between(path, " d='", "z'").split('z') {
      first = whole(between(run, " ", "h")) * side + whole(between(run, "M", " "))
      for k in first..first + whole(between(run, "h", "v")) {
        expect colors[k] == ""
        colors[k] = fill(path)
      }
    }
  }

  colors
}

// A swatch, with the two texts that follow it. In a table, the second one is the count.
data Key { color: Text, label: Text, next: Text }

fn keys(section: Str) -> List<Key> {
  lines = section.lines()
  var found = List<Key>()
  for k, line in lines {
    if not line.contains("width='12' height='12'") { continue }
    found.push(Key { color: fill(line), label: words(lines[k + 1]), next: lines[k + 2] })
  }

  found
}

// Returns the root that a color is a shade of.
fn owners() -> Map<Text, Int> {
  var found = Map<Text, Int>()
  for root in 0..max_degree {
    for shade in 0..palette.shade_count { found[palette.color(:root(root), shade).hex()] = root }
  }

  found
}

test "each map shows its own method's pixels, in the shades of the scale below it" {
  study = each_study()
  drawn = sections(study)[1..]
  expect drawn.size == study.maps.size
  for k, section in drawn {
    map = study.maps[k]
    expect words(section) == study.request.methods[k].title()

    scale = section.lines().filter(line => line.contains("width='8'")).map(line => fill(line))
    expect scale
      == List.filled_by(palette.shade_count, shade => palette.color(:root(0), shade).hex())

    labels = section.lines().filter(line => line.contains(" or ")).map(line => words(line))
    shading = Shading {
      fewest: whole(labels[0].trim_suffix(" or fewer steps")),
      most: whole(labels[1].trim_suffix(" or more")),
    }

    expect shading == Shading.fit(map.pixels)
    expect painted(section)
      == map.pixels.map(pixel => palette.color(pixel.ending, shading.shade(pixel.steps)).hex())
  }
}

test "a root's swatch is the same in the legend and each table, and has its pixels' hue" {
  study = each_study()
  found = study.request.roots
  drawn = sections(study)
  legend = keys(drawn[0])
  owner = owners()
  expect legend.size == found.distinct.size
  for root, key in legend {
    expect key.label == "root {root + 1} = {report.root_value(found, root)}"
    expect owner.get(key.color) == root
  }

  for section in drawn[1..] {
    colors = painted(section)
    for root, row in keys(section)[..legend.size] {
      expect row.label == "root {root + 1}" and row.color == legend[root].color
      expect whole(words(row.next)) == colors.count(color => owner.get(color) == root)
    }
  }
}

test "a gray swatch has the color of the pixels that its row counts" {
  study = each_study()
  cycle_grays = List.filled_by(palette.shade_count, k => "#{(255 - 3 * k).hex(2).repeat(3)}")
  for section in sections(study)[1..] {
    colors = painted(section)
    var uncounted = colors.count(color => color[1..3] == color[3..5] and color[3..5] == color[5..])
    for row in keys(section)[study.request.roots.distinct.size..] {
      uncounted -= whole(words(row.next))
      if Doubt.all.any(doubt => doubt.label == row.label) {
        expect whole(words(row.next)) == colors.count(color => color == row.color)
      } else {
        // No map here has more than one cycle.
        expect row.label.starts_with("period") and cycle_grays.has(row.color)
        expect whole(words(row.next)) == colors.count(color => cycle_grays.has(color))
      }
    }

    expect uncounted == 0
  }
}

// Returns the place on a map, which is 480 wide, of a point in each_study's view.
fn place(z: Complex) -> Text {
  "{(240.0 + z.re * 240.0 / 1.3125).to_fixed(1)} {(240.0 - z.im * 240.0 / 1.3125).to_fixed(1)}"
}

fn is_in_view(z: Complex) -> Bool { max(z.re.abs(), z.im.abs()) < 1.3125 }

test "each map numbers the roots where they are, and draws its own method's traces" {
  study = each_study()
  for k, section in sections(study)[1..] {
    for root, zero in study.request.roots.distinct {
      if not is_in_view(zero.at) { continue }
      expect between(section, "translate({place(zero.at)})", "</text>").ends_with(">{root + 1}")
    }

    for trace, start in study.request.starts {
      path = study.maps[k].solver.follow(start).path
      dots = path.filter(z => is_in_view(z)).map(z => "M{place(z)}h0").join("")
      expect section.contains("d='{dots}' stroke='{marks.trace_color(trace)}'")
      expect between(section, "translate({place(start)})", "</text>").ends_with([">A", ">B"][trace])
    }
  }
}

test "each map has the report's rows and verdicts below it, and its traps are dashed" {
  study = each_study()
  for k, section in sections(study)[1..] {
    map = study.maps[k]
    texts = section.lines()
      .filter(line => line.starts_with("<text") and line.ends_with("</text>"))
      .map(line => words(line))
    said = texts.join(" ").replace("&#39;", "'")
    rows = report.rows(map).map(row => "{row.label} {row.pixels} {report.share(row.pixels, map)}")
    verdicts = study.request.starts.map(start => report.verdict(map, map.solver.follow(start)))
    expect said.ends_with("{rows.join(" ")} {report.strays(map)} A: {verdicts[0]} B: {verdicts[1]}")

    if study.request.title == "z^3 - 2z + 2" and k == 1 {
      expect between(section, "stroke-dasharray='3 4'/>\n<path d='", "'")
        == "M{place(complex.zero)}h0M{place(complex.one)}h0"
    }
  }
}

test "the maps are side by side, and within the picture" {
  drawn = draw(each_study())
  corners = drawn.split_text(")'>\n<text x='0' y='21' font-size='18'").list()[..3].map(before => {
    (_, some(corner)) = before.cut_last('(') else panic("a map has a corner")
    corner.words().map(number => whole(number))
  })

  expect corners.map(corner => corner[0]) == [0, 520, 1040]
  expect corners.all(corner => corner[1] == corners[0][1])
  expect whole(between(drawn, "width='", "'")) == 1040 + 480 + 2 * margin
}

fn real_study(title: Str, domain: Domain) -> Study {
  methods = [method_of(:newton), method_of(:halley, "0.5")]
  Study(request_of(title, domain, center: "0", radius: "2.625", side, methods, max_steps: 60))
}

test "a strip has the middle row of a map, colored by a map's rules" {
  title = each("x^3 - 2x + 2", "(x - 1)^2 (x^4 - 2)", "x^2 + 1")
  study = real_study(title, :real_line)
  maps = real_study(title, :plane).maps
  for k, section in sections(study)[1..] {
    row = maps[k].pixels[side / 2 * side..][..side]
    shading = Shading.fit(row)
    expect section.contains("width='480' height='{strip_height}' viewBox='0 0 {side} 1'")
    expect section.contains(">{shading.fewest} or fewer steps<") and not section.contains("'map'")
    expect painted(section, "strip", rows: 1)
      == row.map(pixel => palette.color(pixel.ending, shading.shade(pixel.steps)).hex())
  }
}

// Returns where each tick is along its axis, and the number that it's labeled with.
fn read_ticks(section: Str, mark: Str, coordinate: Int) -> List<(F64, F64)> {
  pieces = section.split_text("<g transform='translate(").filter(piece => piece.contains(mark))
  pieces.map(piece => {
    place = read_number(piece.cut(')').0.words().list()[coordinate])
    (place, read_number(words(between(piece, "<text", "/text>"))))
  })
}

// A panel's scales, as its outermost labels give them.
data Scales { across: List<(F64, F64)>, down: List<(F64, F64)> }

fn Scales.of(section: Str) -> Scales {
  Scales { across: read_ticks(section, "M0 0v5", 0), down: read_ticks(section, "M0 0h-5", 1) }
}

fn place_of(ticks: [(F64, F64)], value: F64) -> F64 {
  (first, last) = (ticks[0], ticks[ticks.size - 1])
  first.0 + (value - first.1) / (last.1 - first.1) * (last.0 - first.0)
}

fn Scales.x(self, x: F64) -> F64 { place_of(@across, x) }

fn Scales.y(self, value: F64) -> F64 { place_of(@down, value) }

fn each_real_title() -> Text {
  each("x^3 - 2x + 2", "-300 (x - 1)^2 (x + 2) x", "(x^2 + 1)(x^2 - 4)(x - 9) / 1e20")
}

test "by its labels, each panel's curve is the polynomial's, on one scale" {
  title = each_real_title()
  book = Textbook(parse(title))
  drawn = sections(real_study(title, :real_line))[1..]
  for section in drawn {
    scales = Scales.of(section)
    expect scales == Scales.of(drawn[0])
    expect scales.x(-2.625).is_near(0.0, 0.2) and scales.x(2.625).is_near(480.0, 0.2)
    expect read_spots(between(section, "class='axis' d='", "H"))[0].y.is_near(scales.y(0.0), 0.2)

    // The true curve passes each drawn point, and wherever it's in the panel, it's drawn.
    points = read_spots(between(section, "class='curve' d='", "'"))
    true_y = List.filled_by(4821, k => {
      scales.y(book.value(Complex((F64(k - 10) / 2400.0 - 1.0) * 2.625, 0.0)).re)
    })

    for Spot { x, y } in points {
      nearby = true_y[(10.0 * x).round().to_int_clamped()..][9..12]
      expect 0.0 <= y <= 480.0
      expect nearby.any(other => other < y + 0.5) and nearby.any(other => other > y - 0.5)
    }

    for x in 0..=480 {
      expect points.any(point => point.x == F64(x)) or not (1.0 < true_y[10 * x + 10] < 479.0)
    }
  }
}

test "a panel marks its real roots, and the points halfway between them that are in view" {
  (title, marked, halfway) = each(
    ("(x^2 + 1)(x + 2)(x - 1)^2 (x - 9)", "1 57.1; 4 331.4", "M194.3 0v9"),
    ("(x + 4) x (x - 1)", "2 240.0; 3 331.4", "M57.1 0v9M285.7 0v9"),
    ("x^2 + 1", "", ""),
  )
  for section in sections(real_study(title, :real_line))[1..] {
    level = between(section, "class='axis' d='M0 ", "H")
    rings = section.split_text("translate(").filter(piece => piece.contains("<circle"))
    expect rings
        .map(ring => {
          "{words(between(ring, "<text", "/text>"))} {ring.cut_text(" {level})").0}"
        })
        .join("; ")
      == marked

    expect section.contains("class='halfway'") == (halfway != "")
    expect halfway == "" or between(section, "class='halfway' d='", "'") == halfway
  }
}
