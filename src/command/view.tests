// The center and the radius that a view gets.
import server/scenarios { run_command }
import ../main { refusal, report_of, with_tool }

with scenarios

test "the view widens for a trace that would be out of sight" {
  with_tool(() => {
    expect report_of("z^2-1 -s 1 -t 20i").contains("center 0, radius 23,")
  })
}

test "a view that's centered on the only root gets its usual radius" {
  with_tool(() => {
    expect report_of("'(z - 1 - 0.1i)^3' -m newton -m halley -s 4 --center 1+0.1i") == """
      Roots of (z - 1 - 0.1i)^3
        root 1 = 1 + 0.1i (multiplicity 3)

      4 x 4 guesses, center 1 + 0.1i, radius 1.6, at most 500 steps each

      Newton
        root 1     16  100.0%
        cycles      0    0.0%
        undecided   0    0.0%
        total      16  100.0%
        0.0% of guesses reach a root that isn't their nearest.

      Halley
        root 1     16  100.0%
        cycles      0    0.0%
        undecided   0    0.0%
        total      16  100.0%
        0.0% of guesses reach a root that isn't their nearest.

      """
  })
}

test "a center on the only root is only refused with a radius that's too small" {
  with_tool(() => {
    expect report_of("z-2-0.3i -c 2+0.3i -s 4").contains("center 2 + 0.3i, radius 3.2,")
    expect run_command("z-2-0.3i -c 2+0.3i -s 4 -r 1e-16")
      == refusal("the pixels are too close together for floating point; raise --radius")
  })
}
