// What the tests of several modules share.
import ./job { Ink }
import ./job_file
import ./planner
import ./report
import ./skips { Run }

pub type Few = Int where 0 <= it <= 3

pub fn wet(after: List<Size> = []) -> Ink { Ink { name: "wet", after } }
pub fn flashed(after: List<Size> = []) -> Ink { Ink { name: "flashed", needs_flash: true, after } }

// The sheet for this job file, or the reason that the job can't fit.
pub fn answer_to(job_text: Str) -> Text {
  run = Run(job_file.parse(job_text))
  best = planner.best_plan(run.job()) catch refusal { return report.explanation(run, refusal) }
  report.setup_sheet(run, best)
}
