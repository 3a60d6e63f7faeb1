// The table of counts, and the share of guesses that don't reach their nearest root.
import server/scenarios { read_file }
import ../main { doubts, last_lines, report_of, saved_picture, with_tool }

with scenarios

test "the report lists the roots, and counts each method's pixels" {
  with_tool(() => {
    // The middle column never converges, and the slope is zero at its middle pixel.
    expect report_of("z^2-1 -s 11 -m newton -m halley:0.5") == """
      Roots of z^2-1
        root 1 = -1
        root 2 = 1

      11 x 11 guesses, center 0, radius 1.6, at most 500 steps each

      Newton
        root 1               55   45.5%
        root 2               55   45.5%
        cycles                0    0.0%
        undecided            11    9.1%
          ran away            1    0.8%
          lost to rounding   10    8.3%
        total               121  100.0%
        0.0% of guesses reach a root that isn't their nearest.

      Halley, damped by 0.5
        root 1               55   45.5%
        root 2               55   45.5%
        cycles                1    0.8%
          period 1: 0         1    0.8%
        undecided            10    8.3%
          lost to rounding   10    8.3%
        total               121  100.0%
        0.0% of guesses reach a root that isn't their nearest.

      """
  })
}

test "the report gives the share of strays, and never rounds a share down to nothing" {
  with_tool(() => {
    expect last_lines("z^3-z -m newton -c 0.5 -r 1", 1)
      == "  100.0% of guesses reach a root that isn't their nearest."
    expect doubts("z^2-1 -m newton -s 51") == ["ran away 1 <0.1%", "lost to rounding 50 1.9%"]
  })
}

test "the three usual methods each get a table, and a map in the file that's named" {
  with_tool(() => {
    expect report_of("'z^3 - 2z + 2' -s 6 -o class.svg") == """
      Roots of z^3 - 2z + 2
        root 1 = -1.76929
        root 2 = 0.884646 - 0.589743i
        root 3 = 0.884646 + 0.589743i

      6 x 6 guesses, center -0.442323, radius 2.1, at most 500 steps each

      Newton
        root 1             10   27.8%
        root 2             12   33.3%
        root 3             12   33.3%
        cycles              2    5.6%
          period 2: 0 → 1   2    5.6%
        undecided           0    0.0%
        total              36  100.0%
        22.2% of guesses reach a root that isn't their nearest.

      Halley
        root 1     12   33.3%
        root 2     12   33.3%
        root 3     12   33.3%
        cycles      0    0.0%
        undecided   0    0.0%
        total      36  100.0%
        16.7% of guesses reach a root that isn't their nearest.

      Newton, damped by 0.5
        root 1     14   38.9%
        root 2     11   30.6%
        root 3     11   30.6%
        cycles      0    0.0%
        undecided   0    0.0%
        total      36  100.0%
        11.1% of guesses reach a root that isn't their nearest.

      """
    expect saved_picture("class.svg").count("class='map'") == 3
    expect read_file("roots.svg") is none
  })
}
