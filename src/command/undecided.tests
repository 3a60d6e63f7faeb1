// Why a guess is undecided: it's out of steps, has run away or is lost to rounding.
import server/scenarios
import ../main { doubts, report_of, saved_picture, with_tool }

with scenarios

test "a guess on its way back is out of steps, and gets home with more" {
  with_tool(() => {
    slow = "z^20-1 -m newton -s 1 -t 0.1"
    expect report_of(slow).contains("0.1 is still undecided after 500 steps.")
    expect report_of("{slow} --steps 1000").contains("0.1 reaches root 20 in 800 steps")

    expect doubts("z^10-1 -m newton -c 0.1 -r 0.01 -s 1 --steps 3 -t 0.1")
      == ["out of steps 1 100.0%", "0.1 is still undecided after 3 steps."]
  })
}

test "a slow guess is mid gray, and not black" {
  with_tool(() => {
    expect doubts("z^12-1 -m newton:0.5 -c 0.02 -r 0.004 -s 2") == ["out of steps 4 100.0%"]
    drawn = saved_picture()
    expect drawn.contains("<path fill='#8c8c8c'") and not drawn.contains("<path fill='#000000'")
  })
}

test "a guess that's flung far by its very last step is out of steps" {
  with_tool(() => {
    expect doubts("z^3-1 -m halley -c -0.7937 -r 0.01 -s 1 --steps 1 -t -0.7937")
      == ["out of steps 1 100.0%", "-0.7937 is still undecided after 1 step."]
  })
}

test "a guess only runs away if its method pushes distant guesses farther out" {
  with_tool(() => {
    // Far out, a step multiplies a guess by -2/3 under Newton's method, and -3/2 under Halley's.
    expect doubts("z^3-1 -m newton:5 -m halley:5 -c 2 -r 0.01 -s 1 --steps 25")
      == ["out of steps 1 100.0%", "ran away 1 100.0%"]

    // The degree counts repeated roots, so here it's by -1/4.
    expect doubts("'(z-1)^3(z+1)' -m newton:5 -c -0.49999 -r 0.01 -s 1 --steps 2 -t -0.49999")
      == ["out of steps 1 100.0%", "-0.49999 is still undecided after 2 steps."]

    // By -1 isn't enough, but by -3/2 is.
    expect doubts("z^2-1 -m newton:4 -m newton:5 -c 0.0001 -r 0.01 -s 1 --steps 2 -t 0.0001") == [
      "out of steps 1 100.0%",
      "ran away 1 100.0%",
      "0.0001 is still undecided after 2 steps.",
      "0.0001 is running away after 2 steps.",
    ]
  })
}

test "a step that divides by zero or passes 1e140 runs away under any method" {
  with_tool(() => {
    expect doubts("z^2+1 -m newton -c 1 -r 0.01 -s 1 -t 1")
      == ["ran away 1 100.0%", "1 runs away: step 2 divides by zero or overflows."]

    // The first steps are to about 5e139 and 2e140.
    expect doubts("z^60-1 -m newton -c 0.004 -r 1 -s 1") == ["out of steps 1 100.0%"]
    expect doubts("z^60-1 -m newton -c 0.0039 -r 1 -s 1") == ["ran away 1 100.0%"]
  })
}

test "a pixel whose middle is on a border gets no root's color, wherever the center is" {
  with_tool(() => {
    // The left column is on the imaginary axis.
    expect doubts("z^2-1e-8 -m newton -c 0.1 -r 0.15 -s 3")
      == ["ran away 1 11.1%", "lost to rounding 2 22.2%"]
  })
}

test "the guesses on the diagonals of z^4 - 1 are lost to rounding" {
  with_tool(() => {
    expect report_of("'z^4 - 1' -m newton -s 4") == """
      Roots of z^4 - 1
        root 1 = -1
        root 2 = -i
        root 3 = i
        root 4 = 1

      4 x 4 guesses, center 0, radius 1.6, at most 500 steps each

      Newton
        root 1               2   12.5%
        root 2               2   12.5%
        root 3               2   12.5%
        root 4               2   12.5%
        cycles               0    0.0%
        undecided            8   50.0%
          lost to rounding   8   50.0%
        total               16  100.0%
        0.0% of guesses reach a root that isn't their nearest.

      """
  })
}
