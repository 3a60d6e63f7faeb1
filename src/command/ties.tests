// A step of exactly --tolerance isn't short.
import server/scenarios
import ../main { report_of, with_tool }

with scenarios

test "a step of exactly --tolerance isn't short enough" {
  with_tool(() => {
    expect report_of("'x - 3' --real -m newton:0.5 -s 1 -c 4 -r 1 -t 4 --tolerance 0.0625") == """
      Roots of x - 3
        root 1 = 3

      1 real guess, center 4, radius 1, at most 500 steps each, tolerance 0.0625

      Newton, damped by 0.5
        root 1     1  100.0%
        cycles     0    0.0%
        undecided  0    0.0%
        total      1  100.0%
        0.0% of guesses reach a root that isn't their nearest.
        4: root 1 in 5 steps

      Trace A by Newton, damped by 0.5
        4 reaches root 1 in 5 steps.
        4 → 3.5 → 3.25 → 3.125 → 3.0625 → 3.03125

      """
  })
}

test "a step of exactly --tolerance isn't short beside a large root either" {
  with_tool(() => {
    expect report_of("'(x - 10)^2' --real -m newton -s 1 -c 10.0016 -r 1 --tolerance 0.0001") == """
      Roots of (x - 10)^2
        root 1 = 10 (multiplicity 2)

      1 real guess, center 10.0016, radius 1, at most 500 steps each, tolerance 0.0001

      Newton
        root 1     1  100.0%
        cycles     0    0.0%
        undecided  0    0.0%
        total      1  100.0%
        0.0% of guesses reach a root that isn't their nearest.
        10.0016: root 1 in 5 steps

      """
  })
}

test "a step of exactly --tolerance isn't short from either side, but one just under it is" {
  with_tool(() => {
    printed = report_of(
      "'x - 5' --real -m newton -s 3 -c 5 -r 0.000015 -t 5.00001 -t 5.00000999 --tolerance 1e-5"
    )
    expect printed == """
      Roots of x - 5
        root 1 = 5

      3 real guesses, center 5, radius 1.5e-05, at most 500 steps each, tolerance 1e-05

      Newton
        root 1     3  100.0%
        cycles     0    0.0%
        undecided  0    0.0%
        total      3  100.0%
        0.0% of guesses reach a root that isn't their nearest.
        4.99999 to 5.00001: root 1 in 1 to 2 steps

      Trace A by Newton
        5.00001 reaches root 1 in 2 steps.
        5.00001 → 5 → 5

      Trace B by Newton
        5.00000999 reaches root 1 in 1 step.
        5.00001 → 5

      """
  })
}
