// These tests read a panel's lines back, and compare them with the textbook's construction.
import ./canvas { read_spots }
import ./method { Kind, method_of }
import ./picture
import ./study { Study, request_of }
import ./textbook { Textbook }

// The view is from -3 to 3, so each unit is 80 wide.
fn study_of(title: Str, starts: [F64], kind: Kind = :newton, damping: Str = "1") -> Study {
  methods = [method_of(kind, damping)]
  points = starts.map(x => Complex(x, 0.0))
  Study(request_of(title, :real_line, "0", "3", side: 9, methods, max_steps: 30, starts: points))
}

// Returns the lines of each path that has this color and these dashes.
fn drawn_lines(study: Study, color: Str, dashes: Str = "none") -> List<List<(Spot, Spot)>> {
  style = "' stroke='{color}' stroke-width='1.4' stroke-dasharray='{dashes}'/>"
  picture.draw(study).lines().filter_map(element => {
    outline = try element.trim_prefix("<path d='").strip_suffix(style)
    outline.split('M').list()[1..].map(line => {
      [from, to] = read_spots("M{line}") else panic("a line has two ends")
      (from, to)
    })
  })
}

// Returns the part of a line that's in the panel, by the share of its length at each edge.
fn in_panel(from: Spot, to: Spot) -> (Spot, Spot)? {
  var enter = 0.0, leave = 1.0
  for (start, run) in [(from.x, to.x - from.x), (from.y, to.y - from.y)] {
    (first, second) = (-start / run, (480.0 - start) / run)
    enter = max(enter, min(first, second))
    leave = min(leave, max(first, second))
  }

  if enter > leave { return none }

  (from + (to - from) * enter, from + (to - from) * leave)
}

fn textbook_lines(study: Study, path: [F64]) -> List<(Spot, Spot)> {
  graph = Graph(study.request)
  book = Textbook(study.request.polynomial)
  level = down(graph, 0.0)
  var lines = List<(Spot, Spot)?>()
  for k in 1..path.size {
    height = book.value(Complex(path[k - 1], 0.0)).re / F64(10).powi(graph.power)
    on_curve = Spot { x: 240.0 + 80.0 * path[k - 1], y: down(graph, height) }
    lines.push(in_panel(Spot { x: on_curve.x, y: level }, on_curve))
    lines.push(in_panel(on_curve, Spot { x: 240.0 + 80.0 * path[k], y: level }))
  }

  lines.filter_map(line => line)
}

fn expect_same(drawn: [(Spot, Spot)], wanted: [(Spot, Spot)]) {
  expect drawn.size == wanted.size
  for k, (from, to) in drawn {
    for miss in [from - wanted[k].0, to - wanted[k].1] { expect miss.x.hypot(miss.y) < 0.1 }
  }
}

test "each step goes from its guess to the curve, and then straight at the next guess" (
  start: i8,
  kind: Kind,
) {
  title = each("x^3 - 2x^2 - 11x + 12", "x^2 + 1", "-700 (x^2 - 1)(x^2 - 2)(x - 2.5)")
  study = study_of(title, [(F64(start) + 0.37) / 25.0], kind, each("1", "0.5", "2.5"))
  path = study.maps[0].solver.follow(study.request.starts[0]).path
  [drawn] = drawn_lines(study, trace_color(0)) else panic("there's one trace")
  expect_same(drawn, textbook_lines(study, path.map(z => z.re)))
}

test "a line from very far away keeps its slope" {
  // A straight line is its own tangent, so the step lies along the curve.
  study = study_of("x", [each(F64(2).powi(20), F64(2).powi(300))])
  (height, level) = (Graph(study.request).height(3.0), 240.0)
  edge = Spot { x: 480.0, y: down(Graph(study.request), height) }
  expect_same(drawn_lines(study, trace_color(0))[0], [(edge, Spot { x: 240.0, y: level })])
}

test "a step from a value that no float holds comes straight down" {
  study = study_of("x^64", [F64(2).powi(100)], damping: "64")
  root = Spot { x: 240.0, y: down(Graph(study.request), 0.0) }
  expect_same(drawn_lines(study, trace_color(0))[0], [(Spot { x: 240.0, y: 0.0 }, root)])
}

test "a step that divides by zero isn't drawn" {
  study = study_of("x^2 + 1", [1.0])
  expect_same(drawn_lines(study, trace_color(0))[0], textbook_lines(study, [1.0, 0.0]))
}

test "each listed cycle is drawn all the way around, dashed" {
  trapped = study_of("x^3 - 2x + 2", [])
  [lap] = drawn_lines(trapped, "#fff", "3 4") else panic("there's one cycle")
  expect_same(lap, textbook_lines(trapped, [0.0, 1.0, 0.0]))

  // Each step takes x to 1/x, so there are eight cycles.
  swapping = study_of("x^2 - 1", [], damping: "2")
  expect swapping.maps[0].traps.size == 8 and drawn_lines(swapping, "#fff", "3 4").size == 4

  stuck = study_of("x^2 - 1", [], :halley)
  expect_same(drawn_lines(stuck, "#fff", "3 4")[0], textbook_lines(stuck, [0.0, 0.0])[..1])
}

// Lists each guess's number, with how far across the panel it is.
fn numbers(study: Study) -> List<Text> {
  picture.draw(study).split_text("translate(").filter_map(piece => {
    label = try piece.cut_text("<text y='21'").1
    name = try label.cut('>').1?.cut('<').0
    some("{name}@{piece.cut(' ').0}")
  })
}

test "the first five guesses are numbered, where there's room" {
  // On a line, a step covers the share of the way that its damping factor gives.
  expect numbers(study_of("x - 13", [-3.0], damping: "1/16"))
    == ["A0@0.0", "A1@80.0", "A2@155.0", "A3@225.3", "A4@291.2"]
  expect numbers(study_of("x", [2.0], damping: "0.5"))
    == ["A0@400.0", "A1@320.0", "A2@280.0", "A4@250.0"]

  // B's start is only ringed, and C's is out of sight.
  expect numbers(study_of("x", [2.0, 2.1, 9.0])) == ["A0@400.0", "@408.0", "A1@240.0"]
}
