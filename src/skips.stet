// Takes the skipped inks out of a job, which leaves an ordinary job for the planner.
import ./job { Ink, Job }

// One run of a job.
pub type Run {
  pub readonly listed: Job,  // The job as its file gives it.
  left: Job?,                // This is none if nothing is skipped, which saves copying the job.
}

pub fn Run.new(take listed: Job) -> Run {
  require listed.inks.any(ink => not ink.is_skipped)

  left = if listed.inks.any(ink => ink.is_skipped) { without_skipped(listed) } else { none }
  Run { listed, left }
}

// The job to plan, which has just the inks that are printed.
pub fn Run.job(self) -> read Job { @left else @listed }

pub fn Run.skipped_names(self) -> List<Text> {
  @listed.inks.filter(ink => ink.is_skipped).map(ink => ink.name)
}

// Takes a circle in `job()`, where each ink has to follow the next and the last one the first.
// Returns that circle in `listed`, with the skipped inks that it passes through.
pub fn Run.listed_circle(self, circle: [Size]) -> List<Size> {
  printed = printed_inks(@listed)
  var inks = List<Size>()
  for at, place in circle {
    (ink, next) = (printed[place], printed[circle[(at + 1) % circle.size]])
    inks.push(ink)
    inks.extend(inks_between(@listed, ink, next))
  }

  inks
}

fn without_skipped(job: Job) -> Job {
  printed = printed_inks(job)
  var places = List.filled(job.inks.size, Size(0))
  for place, ink in printed { places[ink] = place }

  inks = printed.map(ink => {
    under = inks_under(job, ink).keys().filter(earlier => not job.inks[earlier].is_skipped)
    Ink { ..job.inks[ink], after: under.map(earlier => places[earlier]) }
  })

  Job { stations: job.stations, dryers: job.dryers, inks }
}

fn printed_inks(job: Job) -> List<Size> {
  List.filled_by(job.inks.size, ink => Size(ink)).filter(ink => not job.inks[ink].is_skipped)
}

// The inks that `top` has to follow, either directly or through skipped inks alone. So with
// "a < b < c", a still goes down before c when b is skipped. Each is mapped to the next ink on a
// shortest way up to `top`. Ties go by the list of inks, and not by the order of the file's lines.
fn inks_under(job: Job, top: Size) -> Map<Size, Size> {
  var found = Map<Size, Size>(), queue: List<Size> = [top], at = 0
  while at < queue.size {
    later = queue[at]
    for earlier in job.inks[later].after.sorted() {
      if found.has(earlier) { continue }
      found[earlier] = later
      if job.inks[earlier].is_skipped { queue.push(earlier) }
    }

    at += 1
  }

  found
}

// The skipped inks that put `bottom` before `top`, from the top down.
fn inks_between(job: Job, top: Size, bottom: Size) -> List<Size> {
  next_up = inks_under(job, top)
  var between = List<Size>(), ink = bottom
  loop {
    ink = next_up.get(ink) else panic("top has to follow bottom")
    if ink == top { return between.reversed() }
    between.push(ink)
  }
}
