// The command line, and the checks on what's typed there.
import cli
import scan
import ./complex { Complex }
import ./formula
import ./gaussian { Fraction }
import ./method { Damping, Kind, Method }
import ./orbit { StepLimit, Tolerance }
import ./roots
import ./study { Request }
import ./view { Domain, Side, View }

// Colors every starting guess by the root that it reaches. Write the polynomial in quotes, as in
// "z^3 - 2z + 2" or "(z - 1)^2 (z + 0.5i)".
pub data Options {
  polynomial: cli.AnyText,
  out: cli.File?,             // where to save the picture (roots.svg by default)
  methods: List<Text>,        // newton or halley, or a damped one such as newton:0.5
  starts: List<cli.AnyText>,  // trace the path from this guess, such as 0.3+0.2i
  real: Bool,                 // study only real guesses, and draw the polynomial's graph
  center: cli.AnyText?,       // the middle of the maps; by default they frame the roots
  radius: cli.AnyText?,       // the distance from the middle to each edge
  size: Side = 480,           // pixels along each side of a map
  steps: StepLimit = 500,     // give up on a guess after this many steps
  tolerance: cli.AnyText?,    // stop at the first step that's shorter than T (1e-12 to 0.1)
}

pub Options is cli.Cli {
  polynomial as "POLYNOMIAL",
  out as "-o --out FILE",
  methods as "-m --method METHOD",
  starts as "-t --trace Z",
  real as "--real",
  center as "-c --center Z",
  radius as "-r --radius R",
  size as "-s --size N",
  steps as "--steps N",
  tolerance as "--tolerance T"
}

pub data Mistake { message: Text }

const default_methods: List<Text> = ["newton", "halley", "newton:0.5"]

fn Options.domain(self) -> Domain {
  if @real { :real_line } else { :plane }
}

pub fn Options.request(self) -> Request {
  claim if succeeds { result.max_steps == @steps and result.view.side == @size }
  claim if succeeds { (result.view.domain is :real_line) == @real }
  claim if succeeds { (result.tolerance is none) == (@tolerance is none) }

  // On the real line, nothing that's typed in can take a guess off it.
  claim if succeeds and @real {
    result.starts.all(start => start.im == 0.0)
      and result.methods.all(method => method.damping.im == 0.0)
  }

  // The methods and the traces come in the order that they were typed in.
  claim if succeeds and not @methods.is_empty() {
    result.methods.size == @methods.size and every k in 0..@methods.size {
      identical(result.methods[k], read_method(@methods[k], @domain()))
    }
  }

  claim if succeeds {
    result.starts.size == @starts.size and every k in 0..@starts.size {
      identical(result.starts[k], read_number("--trace", @starts[k].text(), @domain()))
    }
  }

  names = if @methods.is_empty() { default_methods } else { @methods }
  methods = names.map(text => read_method(text, @domain()))
  starts = @starts.map(text => read_number("--trace", text.text(), @domain()))
  center = @center.map(text => read_fraction("--center", text.text(), @domain()))
  radius = @radius.map(text => read_radius(text.text()))
  tolerance = @tolerance.map(text => read_tolerance(text.text()))

  title = @polynomial.text()
  polynomial = formula.parse(title) catch e { fail misread("the polynomial", title, e) }
  if @real and not polynomial.is_real() { fail not_real("the polynomial's coefficients") }

  found = roots.find(polynomial) catch refusal { fail Mistake { message: refusal.message } }

  points = found.distinct.map(root => root.at)
  framed = view.framing(points, starts, center, radius, @size, @domain())
  if view.is_too_fine(framed.center, framed.radius, framed.side) {
    fail Mistake { message: "the pixels are too close together for floating point; raise --radius" }
  }

  Request {
    title,
    polynomial,
    roots: found,
    view: framed,
    methods,
    max_steps: @steps,
    tolerance,
    starts,
  }
}

fn read_method(text: Str, domain: Domain) -> Method {
  claim if succeeds and domain is :real_line { result.damping.im == 0.0 }

  (name, factor) = text.cut(':')
  kind = Kind.from_name(name.lower_ascii()) else fail Mistake {
    message: "--method must be newton or halley, with a factor to damp it, as in newton:0.5",
  }

  damping = read_fraction("the damping factor", factor else "1", domain)
  if Damping.of(damping.rounded()) is none {
    fail Mistake { message: "a damping factor's real part must be above 0" }
  }

  Method(kind, damping)
}

fn read_radius(text: Str) -> Fraction {
  radius = read_fraction("--radius", text, :plane)
  if radius.numerator.re.sign() <= 0 or not radius.numerator.im.is_zero() {
    fail Mistake { message: "--radius must be a real number above 0" }
  }

  radius
}

// The range is checked before rounding, which could bring a number into it.
fn read_tolerance(text: Str) -> Tolerance {
  exact = formula.parse_fraction(text) catch e { fail misread("--tolerance", text, e) }
  Fraction { numerator, denominator } = exact
  is_in_range = numerator.re.mul_int(1_000_000_000_000).compare(denominator) >= 0
    and numerator.re.mul_int(10).compare(denominator) <= 0
  if not (numerator.im.is_zero() and is_in_range) {
    fail Mistake { message: "--tolerance must be a real number from 1e-12 to 0.1" }
  }

  exact.rounded().re
}

fn read_number(what: Str, text: Str, domain: Domain) -> Complex {
  claim if succeeds and domain is :real_line { result.im == 0.0 }

  read_fraction(what, text, domain).rounded()
}

// The range keeps the square of every distance far from overflow and underflow.
fn read_fraction(what: Str, text: Str, domain: Domain) -> Fraction {
  exact = formula.parse_fraction(text) catch e { fail misread(what, text, e) }
  number = exact.rounded()
  if domain is :real_line and number.im != 0.0 { fail not_real(what) }
  if not [number.re, number.im].all(part => part == 0.0 or 1e-100 <= part.abs() <= 1e100) {
    fail Mistake { message: "each part of {what} must be 0, or from 1e-100 to 1e100 in size" }
  }

  exact
}

fn not_real(what: Str) -> Mistake { Mistake { message: "with --real, {what} must be real" } }

fn misread(what: Str, text: Str, error: scan.ParseError) -> Mistake {
  Mistake { message: "can't read {what} \"{text}\" at column {error.column}: {error.message}" }
}
