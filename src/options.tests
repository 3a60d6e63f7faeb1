type Hundredths = Int where -100_000 <= it <= 100_000
type Radius = Int where 1 <= it <= 100_000
type SmallSide = Int where 1 <= it <= 9

test "each pixel's guess is the one that's traced if its middle is typed in" (
  re: Hundredths,
  im: Hundredths,
  radius: Radius,
  side: SmallSide,
) {
  corner = "{re} - {radius} + ({im} + {radius})i"
  middles = List.filled_by(side * side, k => {
    offset = "{radius} ({2 * (k % side) + 1} - {2 * (k / side) + 1}i)/{side}"
    cli.AnyText("({corner} + {offset})/100")
  })

  request = Options {
    polynomial: cli.AnyText("z"),
    out: none,
    methods: [],
    starts: middles,
    real: false,
    center: cli.AnyText("({re} + {im}i)/100"),
    radius: cli.AnyText("{radius}/100"),
    size: side,
    tolerance: none,
  }.request()

  expect List.filled_by(side * side, k => request.view.guess(k)) == request.starts
}
