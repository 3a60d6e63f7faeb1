// Which cycles a map lists. How their points are written is in digits.tests.
import server/scenarios
import ../main { cycle_rows, last_lines, report_of, with_tool }

with scenarios

test "the four largest cycles are listed, and ties go to the first from the top left" {
  with_tool(() => {
    // Each step takes z to 1/z, and the guesses are whole, so only i and -i share a cycle.
    expect report_of("z^2-1 -m newton:2 -s 5 -c 0 -r 2.5").contains("""
        cycles                               22   88.0%
          period 2: -i → i                    2    8.0%
          period 2: -2 + 2i → -0.25 - 0.25i   1    4.0%
          period 2: -1 + 2i → -0.2 - 0.4i     1    4.0%
          period 2: -0.5i → 2i                1    4.0%
          other cycles                       17   68.0%
      """)
  })
}

test "a cycle with a very long step is listed once, with its own period" {
  with_tool(() => {
    rows = cycle_rows("z^5+0.5z^3+iz^2+2 -m newton:5.001 -s 14 --steps 4000")
    expect rows.size == 1 and rows[0].starts_with("period 2: -111.5 + 114i → 0 ")
  })
}

test "different cycles with very long steps are listed apart" {
  with_tool(() => {
    // Each step takes z to 1/z, so each of the four guesses has a cycle of its own.
    expect cycle_rows("z^2-1 -m newton:2 -c 0.002 -r 0.001 -s 2") == [
      "period 2: 0 → 600 - 200i 1 25.0%",
      "period 2: 0 → 384.6 - 76.9i 1 25.0%",
      "period 2: 0 → 600 + 200i 1 25.0%",
      "period 2: 0 → 384.6 + 76.9i 1 25.0%",
    ]
  })
}

test "a trace goes all the way around a cycle that has a very long step" {
  with_tool(() => {
    expect last_lines("z^3+1e-6z-1 -m newton:3 -t 0.5", 2).lines()[1].ends_with("0 → 3000000 → 0")
  })
}

test "the cycles past the fourth are counted together" {
  with_tool(() => {
    expect report_of("'z^2 - 1' -m newton:2 -s 3 -c 3+2i -r 1.5") == """
      Roots of z^2 - 1
        root 1 = -1
        root 2 = 1

      3 x 3 guesses, center 3 + 2i, radius 1.5, at most 500 steps each

      Newton, damped by 2
        root 1 (doesn't attract)             0    0.0%
        root 2 (doesn't attract)             0    0.0%
        cycles                               9  100.0%
          period 2: 0.154 - 0.231i → 2 + 3i  1   11.1%
          period 2: 0.167 - 0.167i → 3 + 3i  1   11.1%
          period 2: 0.16 - 0.12i → 4 + 3i    1   11.1%
          period 2: 0.25 - 0.25i → 2 + 2i    1   11.1%
          other cycles                       5   55.6%
        undecided                            0    0.0%
        total                                9  100.0%
        0.0% of guesses reach a root that isn't their nearest.

      """
  })
}
