// These tests run the real main on a simulated machine.
import server/scenarios { CommandResult, read_file, run_command }

with scenarios

pub fn with_tool(scene: fn()) { scenarios.run(main, autostart: false, scene) }

pub fn refusal(message: Str) -> CommandResult {
  CommandResult { exit_code: 2, stderr: "which-root-wins: {message}\n" }
}

// Runs a command that has to succeed.
pub fn report_of(arguments: Str) -> Text {
  ran = run_command(arguments)
  expect ran.exit_code == 0
  ran.stdout
}

pub fn saved_picture(name: Str = "roots.svg") -> Text {
  read_file(name) else panic("no picture was saved")
}

// Returns the end of the report for a single pixel, which is where its traces are.
pub fn last_lines(arguments: Str, count: Size) -> Text {
  report_of("{arguments} -s 1").lines().last_items(count).join("\n")
}

// Returns some of the report's lines, without the spaces that line up their columns.
fn lines_where(arguments: Str, is_wanted: fn(Str) -> Bool) -> List<Text> {
  report_of(arguments).lines().filter(is_wanted).map(line => line.words().list().join(" "))
}

pub fn root_rows(arguments: Str) -> List<Text> {
  lines_where(arguments, line => line.starts_with("  root") and line.ends_with("%"))
}

pub fn cycle_rows(arguments: Str) -> List<Text> {
  lines_where(arguments, line => line.starts_with("    period") or line.starts_with("    other"))
}

// Lists the rows that say why guesses are undecided, and then how each undecided trace ends.
pub fn doubts(arguments: Str) -> List<Text> {
  reasons = ["away", "out of steps", "rounding", "still"]
  lines_where(arguments, line => reasons.any(reason => line.contains(reason)))
}

test "the report lists the roots, and counts each method's pixels" {
  with_tool(() => {
    // The middle column never converges, and the slope is zero at its middle pixel.
    expect report_of("z^2-1 -s 11 -m newton -m halley:0.5") == """
      Roots of z^2-1
        root 1 = -1
        root 2 = 1

      11 x 11 guesses, center 0, radius 1.6, at most 500 steps each

      Newton
        root 1               55   45.5%
        root 2               55   45.5%
        cycles                0    0.0%
        undecided            11    9.1%
          ran away            1    0.8%
          lost to rounding   10    8.3%
        total               121  100.0%
        0.0% of guesses reach a root that isn't their nearest.

      Halley, damped by 0.5
        root 1               55   45.5%
        root 2               55   45.5%
        cycles                1    0.8%
          period 1: 0         1    0.8%
        undecided            10    8.3%
          lost to rounding   10    8.3%
        total               121  100.0%
        0.0% of guesses reach a root that isn't their nearest.

      """
  })
}

test "a repeated root is listed once" {
  with_tool(() => {
    expect report_of("z^3-3z+2 -s 1").contains("1 = -2\n  root 2 = 1 (multiplicity 2)\n\n")
  })
}

test "the report gives the share of strays, and never rounds a share down to nothing" {
  with_tool(() => {
    expect last_lines("z^3-z -m newton -c 0.5 -r 1", 1)
      == "  100.0% of guesses reach a root that isn't their nearest."
    expect doubts("z^2-1 -m newton -s 51") == ["ran away 1 <0.1%", "lost to rounding 50 1.9%"]
  })
}

test "the view widens for a trace that would be out of sight" {
  with_tool(() => {
    expect report_of("z^2-1 -s 1 -t 20i").contains("center 0, radius 23,")
  })
}

test "a polynomial or a point may begin with a minus" {
  with_tool(() => {
    expect report_of("-z^2+1 -s 2 -c -i -r 1/4").contains("center -i, radius 0.25")
  })
}

test "a mistake is explained" {
  with_tool(() => {
    expect run_command("z^2+y")
      == refusal("can't read the polynomial \"z^2+y\" at column 5: expected a number, z, i or (")
    expect run_command("7") == refusal("a constant has no roots to find")
    expect run_command("z -m secant")
      == refusal("--method must be newton or halley, with a factor to damp it, as in newton:0.5")
    expect run_command("z -m newton:0") == refusal("a damping factor's real part must be above 0")
    expect run_command("z -r 0") == refusal("--radius must be a real number above 0")
    expect run_command("z -c 1e101")
      == refusal("each part of --center must be 0, or from 1e-100 to 1e100 in size")
    expect run_command("z -c 1 -r 1e-20")
      == refusal("the pixels are too close together for floating point; raise --radius")
    expect run_command("z -s 0").exit_code == 2
  })
}

test "a guess on its way back is out of steps, and gets home with more" {
  with_tool(() => {
    slow = "z^20-1 -m newton -s 1 -t 0.1"
    expect report_of(slow).contains("0.1 is still undecided after 500 steps.")
    expect report_of("{slow} --steps 1000").contains("0.1 reaches root 20 in 800 steps")

    expect doubts("z^10-1 -m newton -c 0.1 -r 0.01 -s 1 --steps 3 -t 0.1")
      == ["out of steps 1 100.0%", "0.1 is still undecided after 3 steps."]
  })
}

test "a slow guess is mid gray, and not black" {
  with_tool(() => {
    expect doubts("z^12-1 -m newton:0.5 -c 0.02 -r 0.004 -s 2") == ["out of steps 4 100.0%"]
    drawn = saved_picture()
    expect drawn.contains("<path fill='#8c8c8c'") and not drawn.contains("<path fill='#000000'")
  })
}

test "a guess that's flung far by its very last step is out of steps" {
  with_tool(() => {
    expect doubts("z^3-1 -m halley -c -0.7937 -r 0.01 -s 1 --steps 1 -t -0.7937")
      == ["out of steps 1 100.0%", "-0.7937 is still undecided after 1 step."]
  })
}

test "a guess only runs away if its method pushes distant guesses farther out" {
  with_tool(() => {
    // Far out, a step multiplies a guess by -2/3 under Newton's method, and -3/2 under Halley's.
    expect doubts("z^3-1 -m newton:5 -m halley:5 -c 2 -r 0.01 -s 1 --steps 25")
      == ["out of steps 1 100.0%", "ran away 1 100.0%"]

    // The degree counts repeated roots, so here it's by -1/4.
    expect doubts("'(z-1)^3(z+1)' -m newton:5 -c -0.49999 -r 0.01 -s 1 --steps 2 -t -0.49999")
      == ["out of steps 1 100.0%", "-0.49999 is still undecided after 2 steps."]

    // By -1 isn't enough, but by -3/2 is.
    expect doubts("z^2-1 -m newton:4 -m newton:5 -c 0.0001 -r 0.01 -s 1 --steps 2 -t 0.0001") == [
      "out of steps 1 100.0%",
      "ran away 1 100.0%",
      "0.0001 is still undecided after 2 steps.",
      "0.0001 is running away after 2 steps.",
    ]
  })
}

test "a step that divides by zero or passes 1e140 runs away under any method" {
  with_tool(() => {
    expect doubts("z^2+1 -m newton -c 1 -r 0.01 -s 1 -t 1")
      == ["ran away 1 100.0%", "1 runs away: step 2 divides by zero or overflows."]

    // The first steps are to about 5e139 and 2e140.
    expect doubts("z^60-1 -m newton -c 0.004 -r 1 -s 1") == ["out of steps 1 100.0%"]
    expect doubts("z^60-1 -m newton -c 0.0039 -r 1 -s 1") == ["ran away 1 100.0%"]
  })
}

test "a root doesn't get the guesses that only circle it, however close they are" {
  with_tool(() => {
    // Beside the triple root, a step multiplies a guess by -0.6 - 0.8i, whose size is exactly 1.
    expect root_rows("'z^3(z-1)' -m newton:4.8+2.4i -c 0 -r 1e-20 -s 4")
      == ["root 1 (doesn't attract) 0 0.0%", "root 2 (doesn't attract) 0 0.0%"]
  })
}

test "a root is marked if it doesn't attract, but not if it does so very slowly" {
  with_tool(() => {
    expect root_rows("'z(z-1)^2' -m newton:2.5 -m newton:1e-30 -c 2 -s 1")
      == ["root 1 (doesn't attract) 0 0.0%", "root 2 1 100.0%", "root 1 0 0.0%", "root 2 0 0.0%"]
  })
}

test "the picture has a map for each method, and is the same every time" {
  with_tool(() => {
    expect run_command("z^3-1 -s 8").exit_code == 0
    expect run_command("z^3-1 -s 8 -o again.svg").exit_code == 0
    drawn = saved_picture()
    expect drawn.count("class='map'") == 3
    expect drawn.contains(">Newton, damped by 0.5<")
    expect read_file("again.svg") == drawn
  })
}

test "the methods keep their order, and are the three usual ones if none is named" {
  with_tool(() => {
    (arguments, titles) = each(
      ("", "Newton; Halley; Newton, damped by 0.5"),
      (
        "-m HALLEY:1/4 -m newton:1-i -m halley",
        "Halley, damped by 0.25; Newton, damped by 1 - i; Halley",
      ),
      ("-m halley -m newton -m halley", "Halley; Newton; Halley"),
    )
    lines = report_of("z^2-1 -s 1 {arguments}").lines()
    expect lines.filter(line => line.starts_with("Newton") or line.starts_with("Halley")).join("; ")
      == titles
  })
}

test "a picture that can't be saved is an error" {
  with_tool(() => {
    failed = run_command("z -s 1 -o missing/roots.svg")
    expect failed.exit_code == 1
    expect failed.stderr.contains("can't save the picture")
  })
}

test "a pixel whose middle is on a border gets no root's color, wherever the center is" {
  with_tool(() => {
    // The left column is on the imaginary axis.
    expect doubts("z^2-1e-8 -m newton -c 0.1 -r 0.15 -s 3")
      == ["ran away 1 11.1%", "lost to rounding 2 22.2%"]
  })
}

test "a root that repels doesn't get a pixel that's only a rounding error from it" {
  with_tool(() => {
    arguments = each("z^2-2 -c 1.4142135623730951", "z^2-1+1e-17 -c 1")
    expect doubts("{arguments} -m newton:3 -s 1") == ["lost to rounding 1 100.0%"]
  })
}

test "a view that's centered on the only root gets its usual radius" {
  with_tool(() => {
    expect report_of("'(z - 1 - 0.1i)^3' -m newton -m halley -s 4 --center 1+0.1i") == """
      Roots of (z - 1 - 0.1i)^3
        root 1 = 1 + 0.1i (multiplicity 3)

      4 x 4 guesses, center 1 + 0.1i, radius 1.6, at most 500 steps each

      Newton
        root 1     16  100.0%
        cycles      0    0.0%
        undecided   0    0.0%
        total      16  100.0%
        0.0% of guesses reach a root that isn't their nearest.

      Halley
        root 1     16  100.0%
        cycles      0    0.0%
        undecided   0    0.0%
        total      16  100.0%
        0.0% of guesses reach a root that isn't their nearest.

      """
  })
}

test "a center on the only root is only refused with a radius that's too small" {
  with_tool(() => {
    expect report_of("z-2-0.3i -c 2+0.3i -s 4").contains("center 2 + 0.3i, radius 3.2,")
    expect run_command("z-2-0.3i -c 2+0.3i -s 4 -r 1e-16")
      == refusal("the pixels are too close together for floating point; raise --radius")
  })
}

test "close roots that are within the limit get their maps" {
  with_tool(() => {
    printed = report_of("'(x - 3.99999999)(x - 4.00000001)(x + 4)' --real -m newton -s 6 -c 0 -r 6")
    expect printed == """
      Roots of (x - 3.99999999)(x - 4.00000001)(x + 4)
        root 1 = -4
        root 2 = 3.99999999
        root 3 = 4.00000001

      6 real guesses, center 0, radius 6, at most 500 steps each

      Newton
        root 1     2   33.3%
        root 2     2   33.3%
        root 3     2   33.3%
        cycles     0    0.0%
        undecided  0    0.0%
        total      6  100.0%
        16.7% of guesses reach a root that isn't their nearest.
        -5 to -3: root 1 in 4 steps
        -1: root 3 in 34 steps
        1 to 3: root 2 in 29 to 30 steps
        5: root 3 in 29 steps

      """
  })
}

test "a double root that's nudged apart gets its maps" {
  with_tool(() => {
    expect report_of("'(x - 2)^2 (x + 2) - 1e-18' --real -m newton -s 2 -c 2 -r 2") == """
      Roots of (x - 2)^2 (x + 2) - 1e-18
        root 1 = -2
        root 2 = 1.9999999995
        root 3 = 2.0000000005

      2 real guesses, center 2, radius 2, at most 500 steps each

      Newton
        root 1     0    0.0%
        root 2     1   50.0%
        root 3     1   50.0%
        cycles     0    0.0%
        undecided  0    0.0%
        total      2  100.0%
        0.0% of guesses reach a root that isn't their nearest.
        1: root 2 in 33 steps
        3: root 3 in 33 steps

      """
  })
}
