// which-root-wins POLYNOMIAL [OPTION]...
import cli
import io
import system
import ./options { Options }
import ./picture
import ./report
import ./study { Study }

fn complain(exit_code: u8, message: Str) -> u8 {
  io.report(exit_code, "which-root-wins: {system.unquoted_line(message)}")
}

fn main() -> u8 {
  given = cli.read<Options>("which-root-wins") catch e { return cli.report(e) }
  request = given.request() catch mistake { return complain(2, mistake.message) }
  study = Study(request)

  out: Path = if given.out is some(file) { file.path() } else { "roots.svg" }
  io.save_or_print(out, add => add(picture.draw(study))) catch e {
    return complain(1, "can't save the picture: {e}")
  }

  io.with_stdout(print => print(report.text(study))) catch e {
    return complain(1, "the report is incomplete: {e}")
  }

  0
}
