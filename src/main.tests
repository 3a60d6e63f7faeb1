// Runs the real main on a simulated machine. The tests here are of reading the command line and
// saving the picture. Those in src/command/ have a file for each subject, and share these helpers.
import server/scenarios { CommandResult, read_file, run_command }

with scenarios

pub fn with_tool(scene: fn()) { scenarios.run(main, autostart: false, scene) }

pub fn refusal(message: Str) -> CommandResult {
  CommandResult { exit_code: 2, stderr: "which-root-wins: {message}\n" }
}

// Runs a command that has to succeed.
pub fn report_of(arguments: Str) -> Text {
  ran = run_command(arguments)
  expect ran.exit_code == 0
  ran.stdout
}

pub fn saved_picture(name: Str = "roots.svg") -> Text {
  read_file(name) else panic("no picture was saved")
}

// Returns the end of the report for a single pixel, which is where its traces are.
pub fn last_lines(arguments: Str, count: Size) -> Text {
  report_of("{arguments} -s 1").lines().last_items(count).join("\n")
}

// Returns some of the report's lines, without the spaces that line up their columns.
fn lines_where(arguments: Str, is_wanted: fn(Str) -> Bool) -> List<Text> {
  report_of(arguments).lines().filter(is_wanted).map(line => line.words().list().join(" "))
}

pub fn root_rows(arguments: Str) -> List<Text> {
  lines_where(arguments, line => line.starts_with("  root") and line.ends_with("%"))
}

pub fn cycle_rows(arguments: Str) -> List<Text> {
  lines_where(arguments, line => line.starts_with("    period") or line.starts_with("    other"))
}

// Lists the rows that say why guesses are undecided, and then how each undecided trace ends.
pub fn doubts(arguments: Str) -> List<Text> {
  reasons = ["away", "out of steps", "rounding", "still"]
  lines_where(arguments, line => reasons.any(reason => line.contains(reason)))
}

test "a polynomial or a point may begin with a minus" {
  with_tool(() => {
    expect report_of("-z^2+1 -s 2 -c -i -r 1/4").contains("center -i, radius 0.25")
  })
}

test "a mistake is explained" {
  with_tool(() => {
    expect run_command("z^2+y")
      == refusal("can't read the polynomial \"z^2+y\" at column 5: expected a number, z, i or (")
    expect run_command("7") == refusal("a constant has no roots to find")
    expect run_command("z -m secant")
      == refusal("--method must be newton or halley, with a factor to damp it, as in newton:0.5")
    expect run_command("z -m newton:0") == refusal("a damping factor's real part must be above 0")
    expect run_command("z -r 0") == refusal("--radius must be a real number above 0")
    expect run_command("z -c 1e101")
      == refusal("each part of --center must be 0, or from 1e-100 to 1e100 in size")
    expect run_command("z -c 1 -r 1e-20")
      == refusal("the pixels are too close together for floating point; raise --radius")
    expect run_command("z -s 0").exit_code == 2
  })
}

test "the picture has a map for each method, and is the same every time" {
  with_tool(() => {
    expect run_command("z^3-1 -s 8").exit_code == 0
    expect run_command("z^3-1 -s 8 -o again.svg").exit_code == 0
    drawn = saved_picture()
    expect drawn.count("class='map'") == 3
    expect drawn.contains(">Newton, damped by 0.5<")
    expect read_file("again.svg") == drawn
  })
}

test "the methods keep their order, and are the three usual ones if none is named" {
  with_tool(() => {
    (arguments, titles) = each(
      ("", "Newton; Halley; Newton, damped by 0.5"),
      (
        "-m HALLEY:1/4 -m newton:1-i -m halley",
        "Halley, damped by 0.25; Newton, damped by 1 - i; Halley",
      ),
      ("-m halley -m newton -m halley", "Halley; Newton; Halley"),
    )
    lines = report_of("z^2-1 -s 1 {arguments}").lines()
    expect lines.filter(line => line.starts_with("Newton") or line.starts_with("Halley")).join("; ")
      == titles
  })
}

test "the picture is SVG whatever its name" {
  with_tool(() => {
    expect report_of("z -s 1 -o a.ppm") == report_of("z -s 1")
    expect saved_picture("a.ppm").starts_with("<svg ") and saved_picture("a.ppm") == saved_picture()
  })
}

test "a picture that can't be saved is an error, and nothing is printed or saved" {
  with_tool(() => {
    failed = run_command("{each("z", "'z^2 - 1'")} -s 1 -o missing/roots.svg")
    expect failed.exit_code == 1 and failed.stdout == ""
    expect failed.stderr.contains("can't save the picture")
    expect read_file("missing/roots.svg") is none and read_file("roots.svg") is none
  })
}
