// Input at the ends of its limits gets a sound picture, or a refusal.
import server/scenarios { run_command }
import ../main { saved_picture, with_tool }

with scenarios

type Pick = Int where 0 <= it < 10

// A generated command. Each Pick is the power, or a place in one of the lists of `Oddities`.
data Picks {
  root: Pick,
  damping: Pick,
  center: Pick,
  radius: Pick,
  start: Pick,
  power: Pick,
  is_halley: Bool,
}

data Oddities { numbers: List<Text>, radii: List<Text>, factors: List<Text> }

const for_plane = Oddities {
  numbers: ["0", "1", "-1", "2", "i", "1+i", "1e-9", "1e-100", "1e30", "1e100-1e100i"],
  radii: ["", "", "", "", "-r 1", "-r 3", "-r 1e-13", "-r 1e-100", "-r 1e30", "-r 1e100"],
  factors: ["1", "1", "1", "0.5", "2", "3", "1+i", "1e-100", "1e100", "1e-9+i"],
}

const for_real_line = Oddities {
  numbers: ["0", "1", "-1", "2", "1/3", "-1e-50", "1e-9", "1e-100", "1e30", "-1e100"],
  radii: ["", "", "", "-r 1e-15", "-r 1", "-r 3", "-r 1e-13", "-r 1e-100", "-r 1e30", "-r 1e100"],
  factors: ["1", "1", "1", "0.5", "2", "3", "8", "1e-100", "1e100", "1e-9"],
}

// They begin with the polynomial, so that a test can put another factor before it.
fn Picks.arguments(self, odd: Oddities) -> Text {
  polynomial = "(z^{@power}+1)(z-({odd.numbers[@root]}))^2"
  method = "{if @is_halley { "halley" } else { "newton" }}:{odd.factors[@damping]}"
  view = "-c {odd.numbers[@center]} {odd.radii[@radius]}"
  tolerance = each("", "--tolerance 0.1", "--tolerance 1e-12")
  "{polynomial} -m {method} {view} -t {odd.numbers[@start]} --steps 60 {tolerance}"
}

// Returns the picture, or none if the command was refused because floats can't hold its input.
fn sound_picture(arguments: Str) -> Text? {
  ran = run_command(arguments)
  if ran.exit_code == 2 {
    expect ran.stderr.contains("floating point")
    return none
  }

  expect ran.exit_code == 0
  drawn = saved_picture()
  expect not drawn.contains("NaN") and not drawn.contains("inf")
  drawn
}

test "odd polynomials, factors and views give a picture or a refusal" (picks: Picks) {
  with_tool(() => { _ = sound_picture("{picks.arguments(for_plane)} -s 3") })
}

test "with --real, odd polynomials, factors and views give a graph or a refusal" (
  picks: Picks,
  lead: Pick,
) {
  scale = if lead == 0 { "1" } else { for_real_line.numbers[lead].replace("100", "90") }
  with_tool(() => {
    arguments = "({scale}){picks.arguments(for_real_line)} --real -s {1 + picks.root % 3}"
    drawn = sound_picture(arguments) else return
    expect drawn.contains("class='curve' d='M") and drawn.count("M0 0h-5") >= 2
  })
}
