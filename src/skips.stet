// Takes the skipped inks out of a job, which leaves an ordinary job for the planner.
import ./job { Ink, Job }

// One run of a job.
pub type Run {
  pub readonly listed: Job,  // The job as its file gives it.
  left: Job?,                // This is none if nothing is skipped, which saves copying the job.
}

pub fn Run.new(take listed: Job) -> Run {
  require listed.inks.any(ink => not ink.is_skipped)

  left = if listed.inks.any(ink => ink.is_skipped) { without_skipped(listed) } else { none }
  Run { listed, left }
}

// The job to plan, which has just the inks that are printed.
pub fn Run.job(self) -> read Job { @left else @listed }

pub fn Run.skipped_names(self) -> List<Text> {
  @listed.inks.filter(ink => ink.is_skipped).map(ink => ink.name)
}

fn without_skipped(job: Job) -> Job {
  printed = printed_inks(job)
  var places = List.filled(job.inks.size, Size(0))
  for place, ink in printed { places[ink] = place }

  inks = printed.map(ink => {
    under = inks_under(job, ink).filter(earlier => not job.inks[earlier].is_skipped)
    Ink { ..job.inks[ink], after: under.map(earlier => places[earlier]) }
  })

  Job { stations: job.stations, dryers: job.dryers, inks }
}

fn printed_inks(job: Job) -> List<Size> {
  List.filled_by(job.inks.size, ink => Size(ink)).filter(ink => not job.inks[ink].is_skipped)
}

// The inks that `top` has to follow, either directly or through skipped inks alone. So with
// "a < b < c", a still goes down before c when b is skipped.
fn inks_under(job: Job, top: Size) -> List<Size> {
  var found = Set<Size>(), queue: List<Size> = [top], at = 0
  while at < queue.size {
    later = queue[at]
    for earlier in job.inks[later].after {
      if found.add(earlier) and job.inks[earlier].is_skipped { queue.push(earlier) }
    }

    at += 1
  }

  found.keys()
}
