// runway-melt [--sheets] [--round N] [SURVEY]
//
// Reads a survey of an ice runway, and prints where it may melt and what to do about it.
import cli
import io
import system
import ./advice
import ./report
import ./survey
import ./times { MarkStep }

// Predicts melt inside an ice runway, and plans inspections and snow-spreading.
data Options {
  survey: cli.File?,  // the survey, in JSON; standard input is read if there's none
  sheets: Bool,       // give each flight a table of the water in its sections
  round: MarkStep?,   // begin jobs at multiples of N minutes: 5, 10, 15, 30 or 60
}

Options is cli.Cli { survey as "SURVEY", round as "--round N" }

fn report_error(exit_code: u8, message: Str) -> u8 {
  claim result == exit_code

  io.report(exit_code, "runway-melt: {system.unquoted_line(message)}")
}

fn main() -> u8 {
  // The report is of the advice for the survey that was read.
  claim before io.write_stdout(output) {
    any survey.parse(_) returned runway {
      any advice.advise(advised, _, _) returned found {
        identical(advised, runway) and output == report.text(runway, found).bytes
      }
    }
  }

  claim before advice.advise(_, _, step) {
    any cli.read<Options> returned given { step == given.round }
  }

  claim if result == 0 {
    after survey.parse(_) returned _ { io.write_stdout returned _ }
  }

  options = cli.read<Options>("runway-melt") catch e { return cli.report(e) }
  source = io.reader_or_stdin(options.survey?.path()).read_all() catch e {
    return report_error(2, "{e}")
  }

  runway = survey.parse(source) catch e { return report_error(1, e.message) }
  found = advice.advise(runway, options.sheets, options.round)
  io.write_stdout(report.text(runway, found)) catch e {
    return report_error(3, "the output is incomplete: {e}")
  }

  0
}
