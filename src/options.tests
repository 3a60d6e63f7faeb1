type Hundredths = Int where -100_000 <= it <= 100_000
type Radius = Int where 1 <= it <= 100_000
type SmallSide = Int where 1 <= it <= 9

fn request_for(
  polynomial: Str,
  center: Text?,
  radius: Text?,
  starts: [Text],
  size: Side,
) -> Request {
  Options {
    polynomial: cli.AnyText(polynomial),
    out: none,
    methods: [],
    starts: starts.map(start => cli.AnyText(start)),
    real: false,
    center: center.map(text => cli.AnyText(text)),
    radius: radius.map(text => cli.AnyText(text)),
    size,
    tolerance: none,
  }.request()
}

test "each pixel's guess is the one that's traced if its middle is typed in" (
  re: Hundredths,
  im: Hundredths,
  radius: Radius,
  side: SmallSide,
) {
  corner = "{re} - {radius} + ({im} + {radius})i"
  middles = List.filled_by(side * side, k => {
    offset = "{radius} ({2 * (k % side) + 1} - {2 * (k / side) + 1}i)/{side}"
    "({corner} + {offset})/100"
  })

  request = request_for("z", "({re} + {im}i)/100", "{radius}/100", middles, side)
  expect List.filled_by(side * side, k => request.view.guess(k)) == request.starts
}

// Returns the radius of a view whose radius wasn't given.
fn fitted_radius(polynomial: Str, center: Text?, starts: [Text], size: Side) -> F64 {
  request_for(polynomial, center, none, starts, size).view.radius
}

type Exponent = Int where -40 <= it <= 40

test "centering on the only root doesn't change the radius" (
  re: Hundredths,
  im: Hundredths,
  exponent: Exponent,
  side: SmallSide,
) {
  root = "({re} + {im}i) / {each(7, 100)} * 1e{each(0, exponent)}"
  polynomial = "(z - {root})^{each(1, 3)}"

  // This start calls for a radius of 3.45, which could be rounded either way.
  starts: List<Text> = if each(false, true) { ["{root} + 3i"] } else { [] }
  expect fitted_radius(polynomial, root, starts, side)
    == fitted_radius(polynomial, none, starts, side)
}

type Places = Int where 0 <= it <= 20

test "a radius that wasn't given is never refused, however near a root the center is" (
  re: Hundredths,
  im: Hundredths,
  exponent: Exponent,
  places: Places,
) {
  root = "({re} + {im}i + 1/3) * 1e{exponent}"
  polynomial = each("z - {root}", "(z - {root})(z - {root} * (1 + 2e-10))")
  center = "{root} * (1 + 1e-{places})"
  side: Side = each(1, 480)
  expect fitted_radius(polynomial, center, [], side) / F64(side)
    >= 1e-15 * formula.parse_fraction(center).rounded().abs()
}
