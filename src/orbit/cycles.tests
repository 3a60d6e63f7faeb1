import ../formula { parse }
import ../textbook { Textbook }

fn Solver.cycle_from(self, start: Str) -> Cycle {
  :cycle(trap) = @ending(start) else panic("{start} isn't caught in a cycle")
  trap
}

fn Solver.listed(self, trap: Cycle) -> List<Text> {
  @points(trap).map(z => z.format(6, scale: 1.0))
}

test "a cycle is the same one wherever it's entered" {
  trapped = solver("z^3 - 2z + 2")
  trap = trapped.cycle_from(each("0", "1", "0.1 + 0.02i", "1.01"))
  expect trapped.listed(trap) == ["0", "1"]
  expect trapped.is_same_cycle(trap, trapped.cycle_from("0"))
}

test "a cycle's path stops after one lap" {
  expect solver("z^3 - 2z + 2").follow(complex.zero).steps() == 2

  // From 0.1 it takes 11 steps to come within 1e-5 of the cycle, and a lap takes two more.
  expect solver("z^3 - 2z + 2").follow(Complex(0.1, 0.0)).steps() == 13
}

// Under these factors a distant guess comes back in one step, so some cycles have very long ones.
fn each_flinging_solver() -> Solver {
  (text, damping) = each(
    ("z^3 - 2z + 2", "1"),
    ("z^3 + 1e-{each(2..=6)} z - 1", "3"),
    ("z^3 + 0.001z - 1", "3.0001"),
    ("z^5 + 0.5z^3 + i z^2 + 2", "5.001"),
  )
  solver(text, :newton, damping, max_steps: 3000)
}

test "each guess of a trace's last lap is retraced in the next one" {
  tested = each_flinging_solver()
  var laps = 0
  for k in 1..=40 {
    orbit = tested.follow(complex.polar(F64(k * k) / 1000.0, F64(k)))
    :cycle(trap) = orbit.ending else continue
    laps += 1

    var z = orbit.path[orbit.steps()]
    for earlier in orbit.path.last_items(trap.period) {
      next = tested.next(z)
      expect next.distance(earlier) <= 1e-5 * next.distance(z)
      z = next
    }
  }

  expect laps >= 10
}

test "two cycles of one period are told apart" {
  // With this damping each step takes z to 1/z.
  swapping = solver("z^2 - 1", damping: "2")
  expect swapping.is_same_cycle(swapping.cycle_from("2"), swapping.cycle_from("0.5"))
  expect not swapping.is_same_cycle(swapping.cycle_from("2"), swapping.cycle_from("3"))
}

test "a cycle that repels holds a guess that starts on it, but not one beside it" {
  repelling = solver("z^3 - 5z")
  expect repelling.listed(repelling.cycle_from("1")) == ["-1", "1"]
  expect repelling.ending("1 + 1e-11") is :root(_)
}

test "Halley's method is stuck where the slope is zero" {
  expect solver("z^2 - 1", :halley).cycle_from("0").period == 1
}

test "slow progress isn't a cycle" {
  slow = solver("z^2 - 1", damping: each("1e-12", "1e-30", "1.9999"))
  expect slow.ending("1.001") == :undecided(:out_of_steps)
}

test "a cycle has its shortest period, and is a cycle of the textbook's method too" {
  // As the constant changes, the trap's period doubles and its pull weakens and changes sign.
  var periods = Set<Int>()
  for k in -200..50 {
    text = "z^3 - 2z + 2 + {k}/2000"
    tested = solver(text, max_steps: 5000)
    :cycle(trap) = tested.ending("0") else continue
    periods.add(trap.period)

    book = Textbook(parse(text))
    var z = trap.anchor
    for step in 1..=trap.period {
      z = book.next(tested.method, z)
      expect (z.distance(trap.anchor) < 1e-6) == (step == trap.period)
    }
  }

  expect periods.has(2) and periods.has(4)
}

test "a guess that's flung far and comes straight back isn't in a cycle" {
  // On a cubic, these factors bring a distant guess back in one step.
  expect solver("(z - 1)^2 (z + 1)", damping: "3").ending("-0.33333333333") == :root(1)
  expect solver("(z - 1)^2 (z + 1)", :halley, "2").ending("-1/3 + 0.4714045208i") == :root(1)
}

test "a guess that swings ever wider isn't in a cycle" {
  // Each step takes z to 1 / z^2.
  swinging = solver("z^3 - 1", damping: "3")
  for k in 1..=300 {
    expect swinging.follow(complex.polar(F64(k) / 140.5, F64(k))).ending is :undecided(_)
  }
}

test "a rounding error that circles a root isn't a cycle, but a small true one is" {
  // This damping turns a guess a quarter of the way around a root, and the first step lands on 1 -
  // i.
  turning = solver("z^2 - z + 1 + i", damping: "1 + i")
  expect turning.ending("1.5 + 0.5i") == :undecided(:rounding)
  expect solver("z - 1", damping: "1 + i").cycle_from("1 + 1e-12").period == 4
}
