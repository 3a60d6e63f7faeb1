import ./formula { parse }
import ./study { request_of }
import ./textbook { Textbook }

fn graph_of(title: Str, center: Str, radius: Str, starts: [F64] = []) -> Graph {
  Graph(request_of(title, :real_line, center, radius, starts: starts.map(x => Complex(x, 0.0))))
}

fn Graph.shows(self, height: F64) -> Bool { @bottom < height < @top }

// Returns the curve's distance from the axis at x, as a share of the panel's height.
fn Graph.share(self, x: F64) -> F64 { @height(x).abs() / (@top - @bottom) }

const six_roots = "(x-1)(x-2)(x-3)(x-4)(x-5)(x-6)"

test "the curve has the polynomial's values, with their signs" {
  title = each("x^3 - 2x + 2", "-3(x - 1)^2 (x + 1)^3", "(1 - x)(x^2 + 1)^3 / 7000", "2", six_roots)
  graph = graph_of("{title} x", "1", "3")
  book = Textbook(parse("{title} x"))
  unit = F64(10).powi(graph.power)
  for point in graph.curve {
    x = 6.0 * point.across - 2.0
    value = book.value(Complex(x, 0.0)).re
    for height in [point.height, graph.height(x)] {
      expect (height * unit).is_near(value, 1e-9 * (value.abs() + unit))
    }
  }
}

test "the scale keeps the bends in sight, and lets the ends go" {
  graph = graph_of(six_roots, "3.5", each("4", "10", "30"))
  expect graph.curve[0].height > graph.top and graph.curve[graph.curve.size - 1].height > graph.top
  for x in [1.34, 2.43, 3.5, 4.57, 5.66] {
    expect graph.shows(graph.height(x)) and graph.share(x) > 0.05
  }
}

test "a bend that's too small to see doesn't set the scale" {
  graph = graph_of(each("x^2 + 1e-18", "x (x - 1e-6)", "x^3 + x", "x^64"), "0", "1")
  expect graph.curve.count(point => graph.shows(point.height)) >= intervals / 2
}

test "the scale takes in the start of a trace, unless that would flatten the bends" {
  plain = graph_of("x^2 - 2", "0", "12")
  expect not plain.shows(plain.height(4.0))

  traced = graph_of("x^2 - 2", "0", "12", [4.0, 10.0])
  expect traced.shows(traced.height(4.0)) and not traced.shows(traced.height(10.0))
}

test "a bend that's narrower than a sample is on the curve" {
  graph = graph_of("(x - 0.3001)(x - 0.3002)", "0", "1")
  expect graph.curve.any(point => point.height < 0.0)
}

test "the scale has the axis and some of the curve, however large or small the values are" {
  title = each("1e299 x^64", "1e-299 x^64 - 1e-299", "(x - 1e80)^3", "x^2 + 1e-170", "1 - x")
  (center, radius) = each(("0", "1e-100"), ("0", "1"), ("0", "1e100"), ("1e100", "1e85"))
  graph = graph_of(title, center, radius)
  span = graph.top - graph.bottom
  expect 0.1 < span < 25.0 and graph.shows(0.0)
  expect graph.curve.count(point => graph.shows(point.height)) > min_in_sight
  expect graph.curve.any(point => point.height.abs() > span / 3.0)
}

test "a label is the value, even where no float could hold it" {
  small = graph_of("x", "0", "0.05")
  expect [0.0, -2.0, 0.5].map(height => small.label(height)) == ["0", "-0.02", "0.005"]

  huge = graph_of("x^64", "1e100", "1e90")
  expect huge.label(huge.height(1e100) / 2.0) == "5e+6399"
  expect graph_of("-x^64", "1e-90", "1e-100").label(-1.5) == "-1.5e-5760"
}
