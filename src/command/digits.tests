// How many digits a root, a cycle and a trace are written with.
import server/scenarios
import ../main { last_lines, report_of, with_tool }

with scenarios

test "close roots get enough digits" {
  with_tool(() => {
    expect report_of("(z-1)(z-1.00000001) -s 1").contains("1 = 1\n  root 2 = 1.00000001\n")
  })
}

test "a cycle that's far from 0 is listed to the fourth digit of its width" {
  with_tool(() => {
    expect report_of("'(z - 1000)^3 - 2(z - 1000) + 2' -m halley:2+0.5i -s 1 -c 1000 -r 1") == """
      Roots of (z - 1000)^3 - 2(z - 1000) + 2
        root 1 = 998.231
        root 2 = 1000.88 - 0.59i
        root 3 = 1000.88 + 0.59i

      1 x 1 guesses, center 1000, radius 1, at most 500 steps each

      Halley, damped by 2 + 0.5i
        root 1 (doesn't attract)                           0    0.0%
        root 2 (doesn't attract)                           0    0.0%
        root 3 (doesn't attract)                           0    0.0%
        cycles                                             1  100.0%
          period 2: 1000.071 - 0.456i → 1001.881 - 0.007i  1  100.0%
        undecided                                          0    0.0%
        total                                              1  100.0%
        0.0% of guesses reach a root that isn't their nearest.

      """
  })
}

test "period 1 and the start in a verdict keep 15 digits, but the path has 13" {
  with_tool(() => {
    expect last_lines("(z-1/3)^2-1e-20 -m halley -t 1/3", 2) == """
        0.333333333333333 circles forever, with period 1: 0.333333333333333.
        0.3333333333333 → 0.3333333333333
      """
  })
}

test "a trace doesn't write a guess as 0 because the step to it was long" {
  with_tool(() => {
    expect last_lines("z-1 -m newton -t 1e12", 1) == "  1000000000000 → 1 → 1"
    expect last_lines("z^2-1 -m newton:2 -t 2e6 --steps 1", 1) == "  2000000 → 5e-07"
  })
}

test "a guess that's flung far is written without its rounding errors" {
  with_tool(() => {
    expect report_of("'z^20 - 1' -m newton -s 1 -c 1 -r 1 -t 0.1 --steps 4") == """
      Roots of z^20 - 1
        root 1 = -1
        root 2 = -0.951057 - 0.309017i
        root 3 = -0.951057 + 0.309017i
        root 4 = -0.809017 - 0.587785i
        root 5 = -0.809017 + 0.587785i
        root 6 = -0.587785 - 0.809017i
        root 7 = -0.587785 + 0.809017i
        root 8 = -0.309017 - 0.951057i
        root 9 = -0.309017 + 0.951057i
        root 10 = -i
        root 11 = i
        root 12 = 0.309017 - 0.951057i
        root 13 = 0.309017 + 0.951057i
        root 14 = 0.587785 - 0.809017i
        root 15 = 0.587785 + 0.809017i
        root 16 = 0.809017 - 0.587785i
        root 17 = 0.809017 + 0.587785i
        root 18 = 0.951057 - 0.309017i
        root 19 = 0.951057 + 0.309017i
        root 20 = 1

      1 x 1 guesses, center 1, radius 1, at most 4 steps each

      Newton
        root 1     0    0.0%
        root 2     0    0.0%
        root 3     0    0.0%
        root 4     0    0.0%
        root 5     0    0.0%
        root 6     0    0.0%
        root 7     0    0.0%
        root 8     0    0.0%
        root 9     0    0.0%
        root 10    0    0.0%
        root 11    0    0.0%
        root 12    0    0.0%
        root 13    0    0.0%
        root 14    0    0.0%
        root 15    0    0.0%
        root 16    0    0.0%
        root 17    0    0.0%
        root 18    0    0.0%
        root 19    0    0.0%
        root 20    1  100.0%
        cycles     0    0.0%
        undecided  0    0.0%
        total      1  100.0%
        0.0% of guesses reach a root that isn't their nearest.

      Trace A by Newton
        0.1 is still undecided after 4 steps.
        0.1 → 5e+17 → 4.75e+17 → 4.5125e+17 → 4.286875e+17

      """
  })
}

test "a cycle's width is the greatest distance between two of its points, and not a step" {
  with_tool(() => {
    expect report_of("z -m newton:1+i -s 1 -c 1 -r 1 -t 0.5123456+0.2345678i") == """
      Roots of z
        root 1 = 0

      1 x 1 guesses, center 1, radius 1, at most 500 steps each

      Newton, damped by 1 + i
        root 1 (doesn't attract)     0    0.0%
        cycles                       1  100.0%
          period 4: -1 → i → 1 → -i  1  100.0%
        undecided                    0    0.0%
        total                        1  100.0%
        0.0% of guesses reach a root that isn't their nearest.

      Trace A by Newton, damped by 1 + i
        0.5123456 + 0.2345678i circles forever, with period 4: -0.512 - 0.235i → -0.235 + 0.512i → 0.512 + 0.235i → 0.235 - 0.512i.
        0.512346 + 0.234568i → 0.234568 - 0.512346i → -0.512346 - 0.234568i → -0.234568 + 0.512346i
        → 0.512346 + 0.234568i

      """
  })
}

test "a path has six digits, however small the tolerance is" {
  with_tool(() => {
    expect last_lines("z^2-2 -m newton -t 1 --tolerance 1e-12", 1)
      == "  1 → 1.5 → 1.41667 → 1.41422 → 1.41421 → 1.41421 → 1.41421"
  })
}
