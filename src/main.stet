// which-root-wins POLYNOMIAL [OPTION]...
import cli
import io
import system
import ./options { Options }
import ./report
import ./study { Study }

fn complain(exit_code: u8, message: Str) -> u8 {
  io.report(exit_code, "which-root-wins: {system.unquoted_line(message)}")
}

fn main() -> u8 {
  given = cli.read<Options>("which-root-wins") catch e { return cli.report(e) }
  request = given.request() catch mistake { return complain(2, mistake.message) }
  study = Study(request)

  io.with_stdout(print => print(report.text(study))) catch e {
    return complain(1, "the report is incomplete: {e}")
  }

  0
}
