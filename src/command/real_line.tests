// What --real accepts, which guesses it takes, and which roots it counts as real.
import server/scenarios { run_command }
import ../main { refusal, report_of, root_rows, with_tool }

with scenarios

test "--real refuses whatever isn't real, however slightly" {
  with_tool(() => {
    (arguments, what) = each(
      (each("x^2+i", "ix^2-i", "x^2-1+1e-299ix", "i"), "the polynomial's coefficients"),
      ("x^2-1 -m newton -m {each("newton:1+0.6i", "halley:i")}", "the damping factor"),
      ("x^2-1 -c {each("i", "1+1e-299i")}", "--center"),
      ("x^2-1 -t 2 -t 1-1e-20i", "--trace"),
    )
    expect run_command("{arguments} --real") == refusal("with --real, {what} must be real")
  })
}

test "--real accepts what's real once it's multiplied out" {
  with_tool(() => {
    expect run_command("(x-2i)(x+2i) --real -s 2 -c i*i -t 1+0i -m newton:-i*i").exit_code == 0
  })
}

test "--real has one row of guesses, and its counts and shares are of those" {
  with_tool(() => {
    expect report_of("z^2-1 --real -m newton -s 5").contains("""
      5 real guesses, center 0, radius 1.6, at most 500 steps each

      Newton
        root 1      2   40.0%
        root 2      2   40.0%
        cycles      0    0.0%
        undecided   1   20.0%
          ran away  1   20.0%
        total       5  100.0%
      """)
    expect report_of("z^2-1 --real -s 1").contains("\n1 real guess, center 0,")
  })
}

test "--real frames the roots as a map does, and only counts real ones as nearest" {
  with_tool(() => {
    expect report_of("'(x - 2i)(x + 2i)(x + 1)(x - 3)' --real -m newton -s 8") == """
      Roots of (x - 2i)(x + 2i)(x + 1)(x - 3)
        root 1 = -1
        root 2 = -2i
        root 3 = 2i
        root 4 = 3

      8 real guesses, center 1, radius 3.2, at most 500 steps each

      Newton
        root 1             5   62.5%
        root 2 (not real)  0    0.0%
        root 3 (not real)  0    0.0%
        root 4             3   37.5%
        cycles             0    0.0%
        undecided          0    0.0%
        total              8  100.0%
        12.5% of guesses reach a root that isn't their nearest.
        -1.8 to 1.4: root 1 in 0 to 7 steps
        2.2 to 3.8: root 4 in 0 to 7 steps

      """
  })
}

test "a root that isn't real only counts as nearer without --real" {
  with_tool(() => {
    arguments = "x^3-2x+2 -m newton -s 1 -c 0.3 -t 0.3"
    on_line = report_of("{arguments} --real")
    expect on_line.contains(" 0.0% of guesses") and on_line.contains("root 1 in 13 steps.")
    in_plane = report_of(arguments)
    expect in_plane.contains("100.0% of guesses") and in_plane.contains("13 steps, though root")
  })
}

test "with --real, a root that isn't real has that note and no other" {
  with_tool(() => {
    arguments = "'((x-1)^2+1e-18)(x+2)' -m newton:2.5 -s 1 -c -2 -r 1"
    expect root_rows("{arguments} --real") == [
      "root 1 (doesn't attract) 1 100.0%",
      "root 2 (not real) 0 0.0%",
      "root 3 (not real) 0 0.0%",
    ]
    expect root_rows(arguments)[1] == "root 2 (doesn't attract) 0 0.0%"
  })
}

test "--real tells a root that's barely off the line from a real one" {
  with_tool(() => {
    expect report_of("'((x - 1)^2 + 1e-18)(x + 2)' --real -m newton:2.5 -s 1 -c -2 -r 1") == """
      Roots of ((x - 1)^2 + 1e-18)(x + 2)
        root 1 = -2
        root 2 = 1 - 1e-09i
        root 3 = 1 + 1e-09i

      1 real guess, center -2, radius 1, at most 500 steps each

      Newton, damped by 2.5
        root 1 (doesn't attract)  1  100.0%
        root 2 (not real)         0    0.0%
        root 3 (not real)         0    0.0%
        cycles                    0    0.0%
        undecided                 0    0.0%
        total                     1  100.0%
        0.0% of guesses reach a root that isn't their nearest.
        -2: root 1 in 0 steps

      """
  })
}
