// Which roots are found, and what becomes of one that doesn't attract.
import server/scenarios
import ../main { doubts, report_of, root_rows, with_tool }

with scenarios

test "a repeated root is listed once" {
  with_tool(() => {
    expect report_of("z^3-3z+2 -s 1").contains("1 = -2\n  root 2 = 1 (multiplicity 2)\n\n")
  })
}

test "close roots that are within the limit get their maps" {
  with_tool(() => {
    printed = report_of("'(x - 3.99999999)(x - 4.00000001)(x + 4)' --real -m newton -s 6 -c 0 -r 6")
    expect printed == """
      Roots of (x - 3.99999999)(x - 4.00000001)(x + 4)
        root 1 = -4
        root 2 = 3.99999999
        root 3 = 4.00000001

      6 real guesses, center 0, radius 6, at most 500 steps each

      Newton
        root 1     2   33.3%
        root 2     2   33.3%
        root 3     2   33.3%
        cycles     0    0.0%
        undecided  0    0.0%
        total      6  100.0%
        16.7% of guesses reach a root that isn't their nearest.
        -5 to -3: root 1 in 4 steps
        -1: root 3 in 34 steps
        1 to 3: root 2 in 29 to 30 steps
        5: root 3 in 29 steps

      """
  })
}

test "a double root that's nudged apart gets its maps" {
  with_tool(() => {
    expect report_of("'(x - 2)^2 (x + 2) - 1e-18' --real -m newton -s 2 -c 2 -r 2") == """
      Roots of (x - 2)^2 (x + 2) - 1e-18
        root 1 = -2
        root 2 = 1.9999999995
        root 3 = 2.0000000005

      2 real guesses, center 2, radius 2, at most 500 steps each

      Newton
        root 1     0    0.0%
        root 2     1   50.0%
        root 3     1   50.0%
        cycles     0    0.0%
        undecided  0    0.0%
        total      2  100.0%
        0.0% of guesses reach a root that isn't their nearest.
        1: root 2 in 33 steps
        3: root 3 in 33 steps

      """
  })
}

test "a root is marked if it doesn't attract, but not if it does so very slowly" {
  with_tool(() => {
    expect root_rows("'z(z-1)^2' -m newton:2.5 -m newton:1e-30 -c 2 -s 1")
      == ["root 1 (doesn't attract) 0 0.0%", "root 2 1 100.0%", "root 1 0 0.0%", "root 2 0 0.0%"]
  })
}

test "a root doesn't get the guesses that only circle it, however close they are" {
  with_tool(() => {
    // Beside the triple root, a step multiplies a guess by -0.6 - 0.8i, whose size is exactly 1.
    expect root_rows("'z^3(z-1)' -m newton:4.8+2.4i -c 0 -r 1e-20 -s 4")
      == ["root 1 (doesn't attract) 0 0.0%", "root 2 (doesn't attract) 0 0.0%"]
  })
}

test "a root that repels doesn't get a pixel that's only a rounding error from it" {
  with_tool(() => {
    arguments = each("z^2-2 -c 1.4142135623730951", "z^2-1+1e-17 -c 1")
    expect doubts("{arguments} -m newton:3 -s 1") == ["lost to rounding 1 100.0%"]
  })
}

test "z and x are one variable" {
  with_tool(() => {
    expect report_of("'z^2 + x' -m newton -s 2 -t 5") == """
      Roots of z^2 + x
        root 1 = -1
        root 2 = 0

      2 x 2 guesses, center -0.5, radius 6.3, at most 500 steps each

      Newton
        root 1     2   50.0%
        root 2     2   50.0%
        cycles     0    0.0%
        undecided  0    0.0%
        total      4  100.0%
        0.0% of guesses reach a root that isn't their nearest.

      Trace A by Newton
        5 reaches root 2 in 7 steps.
        5 → 2.27273 → 0.931446 → 0.303047 → 0.0571807 → 0.00293408 → 8.55862e-06 → 7.32488e-11

      """
  })
}
