// With --tolerance, a guess reaches its root at its first short step. See ties.tests too.
import server/scenarios { read_file, run_command }
import ../main { refusal, report_of, saved_picture, with_tool }

with scenarios

test "--tolerance is refused unless it's real, and from 1e-12 to 0.1" {
  with_tool(() => {
    for text in ["0", "-0.01", "1", "0.1+1e-30", "1e-12-1e-40", "1e-200", "0.01i", "0.01+1e-299i"] {
      expect run_command("x^2-2 --tolerance {text}")
        == refusal("--tolerance must be a real number from 1e-12 to 0.1")
    }

    for text in ["", "''", "small", "nan", "x", "1e-400", "1/0"] {
      ran = run_command("x^2-2 --tolerance {text}")
      expect ran.exit_code == 2 and ran.stdout == "" and ran.stderr.contains("tolerance")
    }

    expect read_file("roots.svg") is none
    expect report_of("--help").contains("--tolerance T")
  })
}

test "the setting ends with the tolerance, in the report and in the picture" {
  with_tool(() => {
    (typed, written) = each(("0.1", "0.1"), ("1/10^12", "1e-12"), ("1/30", "0.0333333"))
    ran = run_command("x^2-2 -s 1 {each("", "--real")} --tolerance {typed}")
    drawn = saved_picture()
    expect ran.stdout.contains("steps each, tolerance {written}\n")
    expect drawn.contains("steps each, tolerance {written}</text>")
  })
}

test "--tolerance gives each method the steps that a student's program counts" {
  with_tool(() => {
    problem = "'x^2 - 2' --real -m newton -m halley -m newton:0.5"
    expect report_of("{problem} -s 4 -c 0 -r 4 -t 1 --tolerance 0.01") == """
      Roots of x^2 - 2
        root 1 = -1.41421
        root 2 = 1.41421

      4 real guesses, center 0, radius 4, at most 500 steps each, tolerance 0.01

      Newton
        root 1     2   50.0%
        root 2     2   50.0%
        cycles     0    0.0%
        undecided  0    0.0%
        total      4  100.0%
        0.0% of guesses reach a root that isn't their nearest.
        -3 to -1: root 1 in 3 to 4 steps
        1 to 3: root 2 in 3 to 4 steps

      Halley
        root 1     2   50.0%
        root 2     2   50.0%
        cycles     0    0.0%
        undecided  0    0.0%
        total      4  100.0%
        0.0% of guesses reach a root that isn't their nearest.
        -3 to -1: root 1 in 3 steps
        1 to 3: root 2 in 3 steps

      Newton, damped by 0.5
        root 1     2   50.0%
        root 2     2   50.0%
        cycles     0    0.0%
        undecided  0    0.0%
        total      4  100.0%
        0.0% of guesses reach a root that isn't their nearest.
        -3 to -1: root 1 in 5 to 9 steps
        1 to 3: root 2 in 5 to 9 steps

      Trace A by Newton
        1 reaches root 2 in 3 steps.
        1 → 1.5 → 1.41667 → 1.41422

      Trace A by Halley
        1 reaches root 2 in 3 steps.
        1 → 1.4 → 1.41421 → 1.41421

      Trace A by Newton, damped by 0.5
        1 reaches root 2 in 5 steps.
        1 → 1.25 → 1.3375 → 1.37696 → 1.39584 → 1.40509

      """
  })
}

test "with --tolerance, a guess on a root takes one more step" {
  with_tool(() => {
    problem = "'x^3 - 2x^2 - 11x + 12' --real -m newton"
    expect report_of("{problem} -s 11 -c 0 -r 5.5 -t 2.5 -t 1 --tolerance 1e-12") == """
      Roots of x^3 - 2x^2 - 11x + 12
        root 1 = -3
        root 2 = 1
        root 3 = 4

      11 real guesses, center 0, radius 5.5, at most 500 steps each, tolerance 1e-12

      Newton
        root 1      4   36.4%
        root 2      3   27.3%
        root 3      4   36.4%
        cycles      0    0.0%
        undecided   0    0.0%
        total      11  100.0%
        9.1% of guesses reach a root that isn't their nearest.
        -5 to -2: root 1 in 1 to 7 steps
        -1: root 3 in 2 steps
        0 to 2: root 2 in 1 to 5 steps
        3 to 5: root 3 in 1 to 8 steps

      Trace A by Newton
        2.5 reaches root 1 in 2 steps, though root 2 was nearer.
        2.5 → -3 → -3

      Trace B by Newton
        1 reaches root 2 in 1 step.
        1 → 1

      """
  })
}

test "with --tolerance, the last step that's allowed may be the short one" {
  with_tool(() => {
    problem = "'x^3 - 3x + 2' --real -m newton"
    expect report_of("{problem} -s 7 -c 0 -r 3.5 --steps 11 -t 2 -t 3 --tolerance 0.001") == """
      Roots of x^3 - 3x + 2
        root 1 = -2
        root 2 = 1 (multiplicity 2)

      7 real guesses, center 0, radius 3.5, at most 11 steps each, tolerance 0.001

      Newton
        root 1          2   28.6%
        root 2          3   42.9%
        cycles          0    0.0%
        undecided       2   28.6%
          ran away      1   14.3%
          out of steps  1   14.3%
        total           7  100.0%
        0.0% of guesses reach a root that isn't their nearest.
        -3 to -2: root 1 in 1 to 5 steps
        -1: ran away
        0 to 2: root 2 in 1 to 11 steps
        3: out of steps

      Trace A by Newton
        2 reaches root 2 in 11 steps.
        2 → 1.55556 → 1.29791 → 1.15539 → 1.07956 → 1.04029 → 1.02028 → 1.01017 → 1.00509 → 1.00255
        → 1.00128 → 1.00064

      Trace B by Newton
        3 is still undecided after 11 steps.
        3 → 2.16667 → 1.65497 → 1.35442 → 1.1861 → 1.09569 → 1.04857 → 1.02448 → 1.01229 → 1.00616
        → 1.00308 → 1.00154

      """
  })
}

test "with --tolerance, a guess that's at its root without a short step is out of steps" {
  with_tool(() => {
    printed =
      report_of("'x^2 - 2' --real -m newton -s 3 -c 1 -r 1.5 --steps 4 -t 1 --tolerance 1e-6")
    expect printed == """
      Roots of x^2 - 2
        root 1 = -1.41421
        root 2 = 1.41421

      3 real guesses, center 1, radius 1.5, at most 4 steps each, tolerance 1e-06

      Newton
        root 1          0    0.0%
        root 2          0    0.0%
        cycles          0    0.0%
        undecided       3  100.0%
          ran away      1   33.3%
          out of steps  2   66.7%
        total           3  100.0%
        0.0% of guesses reach a root that isn't their nearest.
        0: ran away
        1 to 2: out of steps

      Trace A by Newton
        1 is still undecided after 4 steps.
        1 → 1.5 → 1.41667 → 1.41422 → 1.41421

      """
  })
}

test "--tolerance goes for maps too, and leaves their cycles alone" {
  with_tool(() => {
    printed = report_of("'z^3 - 2z + 2' -m newton -s 5 -c 0 -r 2.5 -t 1+i -t 0 --tolerance 0.01")
    expect printed == """
      Roots of z^3 - 2z + 2
        root 1 = -1.76929
        root 2 = 0.884646 - 0.589743i
        root 3 = 0.884646 + 0.589743i

      5 x 5 guesses, center 0, radius 2.5, at most 500 steps each, tolerance 0.01

      Newton
        root 1              7   28.0%
        root 2              8   32.0%
        root 3              8   32.0%
        cycles              2    8.0%
          period 2: 0 → 1   2    8.0%
        undecided           0    0.0%
        total              25  100.0%
        20.0% of guesses reach a root that isn't their nearest.

      Trace A by Newton
        1 + i reaches root 3 in 4 steps.
        1 + i → 0.9 + 0.7i → 0.883669 + 0.60026i → 0.884589 + 0.589836i → 0.884646 + 0.589743i

      Trace B by Newton
        0 circles forever, with period 2: 0 → 1.
        0 → 1 → 0

      """
  })
}

test "a --tolerance that's finer than a float still stops a guess" {
  with_tool(() => {
    problem = "'x^2 - 2e12' --real -m newton -m newton:0.5"
    expect report_of("{problem} -s 1 -c 2000000 -r 1000000 --tolerance 1e-12") == """
      Roots of x^2 - 2e12
        root 1 = -1.41421e+06
        root 2 = 1.41421e+06

      1 real guess, center 2e+06, radius 1e+06, at most 500 steps each, tolerance 1e-12

      Newton
        root 1     0    0.0%
        root 2     1  100.0%
        cycles     0    0.0%
        undecided  0    0.0%
        total      1  100.0%
        0.0% of guesses reach a root that isn't their nearest.
        2e+06: root 2 in 6 steps

      Newton, damped by 0.5
        root 1     0    0.0%
        root 2     1  100.0%
        cycles     0    0.0%
        undecided  0    0.0%
        total      1  100.0%
        0.0% of guesses reach a root that isn't their nearest.
        2e+06: root 2 in 46 steps

      """
  })
}

test "if a root doesn't attract, a guess that's too slow to find another is out of steps" {
  with_tool(() => {
    problem = "'(x - 1)^2 (x + 2)' --real -m newton:3.98 -m newton:3.998"
    expect report_of("{problem} -s 1 -c 1.01 -r 1 --steps 1 --tolerance 0.1") == """
      Roots of (x - 1)^2 (x + 2)
        root 1 = -2
        root 2 = 1 (multiplicity 2)

      1 real guess, center 1.01, radius 1, at most 1 step each, tolerance 0.1

      Newton, damped by 3.98
        root 1 (doesn't attract)  0    0.0%
        root 2                    1  100.0%
        cycles                    0    0.0%
        undecided                 0    0.0%
        total                     1  100.0%
        0.0% of guesses reach a root that isn't their nearest.
        1.01: root 2 in 1 step

      Newton, damped by 3.998
        root 1 (doesn't attract)  0    0.0%
        root 2                    0    0.0%
        cycles                    0    0.0%
        undecided                 1  100.0%
          out of steps            1  100.0%
        total                     1  100.0%
        0.0% of guesses reach a root that isn't their nearest.
        1.01: out of steps

      """
  })
}

test "a cycle whose steps are all short is still a cycle" {
  with_tool(() => {
    problem = "'x^3 - 2e-6x + 2e-9' --real -m newton"
    expect report_of("{problem} -s 1 -c 0 -r 1 -t 0 --tolerance 0.1") == """
      Roots of x^3 - 2e-6x + 2e-9
        root 1 = -0.00176929
        root 2 = 0.000884646 - 0.000589743i
        root 3 = 0.000884646 + 0.000589743i

      1 real guess, center 0, radius 1, at most 500 steps each, tolerance 0.1

      Newton
        root 1                 0    0.0%
        root 2 (not real)      0    0.0%
        root 3 (not real)      0    0.0%
        cycles                 1  100.0%
          period 2: 0 → 0.001  1  100.0%
        undecided              0    0.0%
        total                  1  100.0%
        0.0% of guesses reach a root that isn't their nearest.
        0: cycle of period 2

      Trace A by Newton
        0 circles forever, with period 2: 0 → 0.001.
        0 → 0.001 → 0

      """
  })
}
