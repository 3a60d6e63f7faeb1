// With --real, the report says which stretches of guesses end alike.
import server/scenarios { run_command }
import ../main { report_of, with_tool }

with scenarios

test "--real lists each method's stretches, after its line on nearest roots" {
  with_tool(() => {
    printed =
      report_of("'x^3 - 2x^2 - 11x + 12' --real -m newton -m halley -s 11 -c 0 -r 5.5 -t 2.5")
    expect printed == """
      Roots of x^3 - 2x^2 - 11x + 12
        root 1 = -3
        root 2 = 1
        root 3 = 4

      11 real guesses, center 0, radius 5.5, at most 500 steps each

      Newton
        root 1      4   36.4%
        root 2      3   27.3%
        root 3      4   36.4%
        cycles      0    0.0%
        undecided   0    0.0%
        total      11  100.0%
        9.1% of guesses reach a root that isn't their nearest.
        -5 to -2: root 1 in 0 to 5 steps
        -1: root 3 in 1 step
        0 to 2: root 2 in 0 to 4 steps
        3 to 5: root 3 in 0 to 6 steps

      Halley
        root 1      4   36.4%
        root 2      4   36.4%
        root 3      3   27.3%
        cycles      0    0.0%
        undecided   0    0.0%
        total      11  100.0%
        0.0% of guesses reach a root that isn't their nearest.
        -5 to -2: root 1 in 0 to 3 steps
        -1 to 2: root 2 in 0 to 4 steps
        3 to 5: root 3 in 0 to 4 steps

      Trace A by Newton
        2.5 reaches root 1 in 1 step, though root 2 was nearer.
        2.5 → -3

      Trace A by Halley
        2.5 reaches root 2 in 4 steps.
        2.5 → 2.11923 → 1.33979 → 1.00439 → 1

      """
  })
}

test "--real lists the stretches that are in a cycle" {
  with_tool(() => {
    expect report_of("'x^3 - 2x + 2' --real -m newton -s 9 -c 0 -r 2.25 -t 0.3") == """
      Roots of x^3 - 2x + 2
        root 1 = -1.76929
        root 2 = 0.884646 - 0.589743i
        root 3 = 0.884646 + 0.589743i

      9 real guesses, center 0, radius 2.25, at most 500 steps each

      Newton
        root 1             5   55.6%
        root 2 (not real)  0    0.0%
        root 3 (not real)  0    0.0%
        cycles             4   44.4%
          period 2: 0 → 1  4   44.4%
        undecided          0    0.0%
        total              9  100.0%
        0.0% of guesses reach a root that isn't their nearest.
        -2 to -1: root 1 in 4 to 7 steps
        -0.5 to 0: cycle of period 2
        0.5: root 1 in 8 steps
        1 to 1.5: cycle of period 2
        2: root 1 in 8 steps

      Trace A by Newton
        0.3 reaches root 1 in 13 steps.
        0.3 → 1.12486 → 0.471384 → 1.34283 → 0.833755 → -9.84077 → -6.61292 → -4.49234 → -3.13137
        → -2.31282 → -1.90378 → -1.78066 → -1.76938 → -1.76929

      """
  })
}

test "--real lists the stretches that are undecided, by their reasons" {
  with_tool(() => {
    expect report_of("'x^3 - 3x + 2' --real -m newton -m halley -s 7 -c 0 -r 3.5 --steps 20") == """
      Roots of x^3 - 3x + 2
        root 1 = -2
        root 2 = 1 (multiplicity 2)

      7 real guesses, center 0, radius 3.5, at most 20 steps each

      Newton
        root 1          2   28.6%
        root 2          1   14.3%
        cycles          0    0.0%
        undecided       4   57.1%
          ran away      1   14.3%
          out of steps  3   42.9%
        total           7  100.0%
        0.0% of guesses reach a root that isn't their nearest.
        -3 to -2: root 1 in 0 to 5 steps
        -1: ran away
        0: out of steps
        1: root 2 in 0 steps
        2 to 3: out of steps

      Halley
        root 1          2   28.6%
        root 2          4   57.1%
        cycles          1   14.3%
          period 1: -1  1   14.3%
        undecided       0    0.0%
        total           7  100.0%
        0.0% of guesses reach a root that isn't their nearest.
        -3 to -2: root 1 in 0 to 3 steps
        -1: cycle of period 1
        0 to 3: root 2 in 0 to 18 steps

      """
  })
}

test "20 stretches are all listed, and a 21st is counted" {
  with_tool(() => {
    // Each guess is on a root of its own.
    (count, end) = each((20, ""), (21, "  and 1 other stretch\n"))
    factors = List.filled_by(count, k => "(x-{k + 1})").join("")
    ran = run_command("{factors} --real -m newton -s {count} -r {count}/2")
    expect ran.stdout.ends_with("\n  20: root 20 in 0 steps\n{end}")
  })
}

test "--real lists the 20 longest stretches, and counts the rest" {
  with_tool(() => {
    expect report_of("'(x-1)(x-2)(x-3)(x-4)(x-5)(x-6)' --real -m newton -s 250") == """
      Roots of (x-1)(x-2)(x-3)(x-4)(x-5)(x-6)
        root 1 = 1
        root 2 = 2
        root 3 = 3
        root 4 = 4
        root 5 = 5
        root 6 = 6

      250 real guesses, center 3.5, radius 4, at most 500 steps each

      Newton
        root 1      65   26.0%
        root 2      30   12.0%
        root 3      30   12.0%
        root 4      30   12.0%
        root 5      30   12.0%
        root 6      65   26.0%
        cycles       0    0.0%
        undecided    0    0.0%
        total      250  100.0%
        13.6% of guesses reach a root that isn't their nearest.
        -0.484 to 1.308: root 1 in 3 to 10 steps
        1.34: root 6 in 19 steps
        1.372: root 4 in 4 steps
        1.404: root 3 in 4 steps
        1.436: root 6 in 27 steps
        1.468 to 2.3: root 2 in 3 to 6 steps
        2.332: root 6 in 10 steps
        2.364 to 2.396: root 1 in 6 to 10 steps
        2.428: root 6 in 24 steps
        2.46 to 2.524: root 4 in 3 to 7 steps
        2.556: root 5 in 6 steps
        2.588 to 3.356: root 3 in 2 to 5 steps
        3.388: root 5 in 6 steps
        3.452 to 3.484: root 1 in 7 to 12 steps
        3.516 to 3.548: root 6 in 7 to 12 steps
        3.644 to 4.412: root 4 in 2 to 5 steps
        4.476 to 4.54: root 3 in 3 to 7 steps
        4.604 to 4.636: root 6 in 6 to 10 steps
        4.7 to 5.532: root 5 in 3 to 6 steps
        5.692 to 7.484: root 6 in 3 to 10 steps
        and 10 other stretches

      """
  })
}
