// carousel [JOB]
//
// Reads a job file, or standard input if none is named, and prints the job's setup sheet.
import cli
import io
import system
import ./job_file
import ./planner
import ./report
import ./skips { Run }

// Arranges screens, dryers and cooling gaps on a carousel press, so that a job prints in the fewest
// revolutions. A job file looks like this:
//
//     stations: 8
//     dryers: 1
//     inks: white, red, gold, black
//     coats: 2 of white
//     flash: white, gold
//     order: white < red, gold < black
//     skip: gold
data Options {
  job: cli.FileOrDash?,  // the job file, or standard input if there's none
}

Options is cli.Cli { job as "JOB" }

// Each failure holds its message for the operator.
type Failure = cannot_fit(Text) | bad_input(Text) | lost_output(Text)

fn print_sheet(options: Options) {
  // What's worded for the operator is the planner's own answer, for what's left of the job that was
  // read.
  claim before Run.new(as_read) { job_file.parse returned as_read }
  claim before report.setup_sheet(worded, answer) {
    Run.new returned worded and planner.best_plan(worded.job()) returned answer
  }

  claim before report.explanation(worded, reason) {
    Run.new returned worded and planner.best_plan(worded.job()) failed reason
  }

  contents = io.reader_or_stdin(options.job?.path()).read_all() catch e {
    fail Failure.bad_input("{e}")
  }

  text = contents.utf8() else fail Failure.bad_input("the job file isn't UTF-8 text")
  job = job_file.parse(text) catch mistake {
    place = if mistake.line is some(line) { "line {line}: " } else { "" }
    fail Failure.bad_input(place + mistake.problem.message())
  }

  run = Run(job)
  best = planner.best_plan(run.job()) catch refusal {
    fail Failure.cannot_fit("the job can't fit: {report.explanation(run, refusal)}")
  }

  io.with_stdout(add => add(report.setup_sheet(run, best))) catch e {
    fail Failure.lost_output("the output is incomplete: {e.text()}")
  }
}

// Prints the message on standard error, with any control characters escaped, and returns the code.
fn report_error(exit_code: u8, message: Str) -> u8 {
  io.report(exit_code, "carousel: {system.unquoted_line(message)}")
}

fn main() -> u8 {
  options = cli.read<Options>("carousel") catch e { return cli.report(e) }
  print_sheet(options) catch failure {
    return match failure {
      :cannot_fit(message) => report_error(1, message)
      :bad_input(message) => report_error(2, message)
      :lost_output(message) => report_error(3, message)
    }
  }

  0
}
