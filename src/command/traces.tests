// What's said and drawn of a traced start.
import server/scenarios { run_command }
import ../main { last_lines, report_of, saved_picture, with_tool }

with scenarios

test "a trace lists each guess, for each method" {
  with_tool(() => {
    expect last_lines("z^2-2 -m newton -m halley -t 1", 7) == """
      Trace A by Newton
        1 reaches root 2 in 4 steps.
        1 → 1.5 → 1.41667 → 1.41422 → 1.41421

      Trace A by Halley
        1 reaches root 2 in 3 steps.
        1 → 1.4 → 1.41421 → 1.41421
      """
  })
}

test "a trace says how it ends" {
  with_tool(() => {
    expect last_lines("z^3-z -m newton -t 0 -t 0.5", 3) == """
      Trace B by Newton
        0.5 reaches root 1 in 1 step, though root 2 was nearer.
        0.5 → -1
      """
    expect last_lines("z^3-2z+2 -m newton -t 0", 2)
      == "  0 circles forever, with period 2: 0 → 1.\n  0 → 1 → 0"
    expect last_lines("z^2+1 -m newton -t 1", 2)
      == "  1 runs away: step 2 divides by zero or overflows.\n  1 → 0"
    expect last_lines("z -m newton:101 -t 1 --steps 2", 2)
      == "  1 is running away after 2 steps.\n  1 → -100 → 10000"
    expect last_lines("z^2+1 -m newton -t 2 --steps 2", 2)
      == "  2 is still undecided after 2 steps.\n  2 → 0.75 → -0.291667"
    expect report_of("z^2+1 -m newton -t 2 -s 1").contains("2 is lost to rounding after")
  })
}

test "a trace is drawn through its guesses" {
  with_tool(() => {
    // The map is 480 wide for 4 units, so 0.5 is at 300 and -1 is at 120.
    expect run_command("z^3-z -m newton -s 4 -r 2 -t 0.5").exit_code == 0
    drawn = saved_picture()
    expect drawn.contains("d='M300.0 240.0L120.0 240.0'")
    expect drawn.contains(">A: 0.5 reaches root 1 in 1 step")
  })
}
