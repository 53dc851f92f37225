// Takes the skipped inks out of a job, which leaves an ordinary job for the planner.
import ./job { Ink, Job }
import ./plan { must_follow }

part skips_proof

// One run of a job.
pub type Run {
  pub readonly as_read: Job,  // The job as its file gives it, with any skipped inks.
  left: Job?,                 // This is none if nothing is skipped, which saves copying the job.
}

// The new places of the printed inks under each set of skipped inks that has been searched. A whole
// group of printed inks often follows the same set, and then needs just one search.
type Searches = Map<List<Size>, List<Size>>

pub fn Run.new(take as_read: Job) -> Run {
  proved require as_read.inks.any(ink => not ink.is_skipped)
  claim result.as_read == as_read
  claim has_just_printed(as_read, printed_inks(as_read), result.job())
  claim has_same_order(as_read, printed_inks(as_read), result.job())

  // The planner can't give a skipped ink a screen or a flash, since it never hears of one.
  claim every ink in result.job().inks {
    any kept in as_read.inks { kept.name == ink.name and not kept.is_skipped }
  }

  claim if as_read.inks.all(ink => not ink.is_skipped) { result.job() == as_read }
  claim never panics
  claim terminates

  left = if as_read.inks.any(ink => ink.is_skipped) { without_skipped(as_read) } else { none }
  Run { as_read, left }
}

// The job to plan, which has just the inks that are printed.
pub fn Run.job(self) -> read Job { @left else @as_read }

pub fn Run.skipped_names(self) -> List<Text> {
  claim every name: Text {
    result.has(name) == any ink in @as_read.inks { ink.is_skipped and ink.name == name }
  }

  @as_read.inks.filter(ink => ink.is_skipped).map(ink => ink.name)
}

// Takes a circle in `job()`, where each ink has to follow the next and the last one the first.
// Returns that circle in `as_read`, with the skipped inks that it passes through.
pub fn Run.circle_as_read(self, circle: [Size]) -> List<Size> {
  printed = printed_inks(@as_read)
  var inks = List<Size>()
  for at, place in circle {
    (ink, next) = (printed[place], printed[circle[(at + 1) % circle.size]])
    inks.push(ink)
    inks.extend(inks_between(@as_read, ink, next))
  }

  inks
}

fn without_skipped(job: Job) -> Job {
  proved require job.inks.any(ink => not ink.is_skipped)
  claim has_just_printed(job, printed_inks(job), result)
  claim has_same_order(job, printed_inks(job), result)
  claim never panics
  claim terminates

  printed = printed_inks(job)
  var places = List.filled(job.inks.size, Size(0))
  for place, ink in printed {
    invariant every done in 0..place { places[printed[done]] == done }

    places[ink] = place
  }

  var inks = List<Ink>(), searches = Searches()
  for ink in printed {
    inks.push(Ink { ..job.inks[ink], after: places_under(job, places, ink, edit searches) })
  }

  left = Job { stations: job.stations, dryers: job.dryers, inks }
  proof keeps_order(job, printed, places, left)
  left
}

// The new places of the printed inks that `top` has to follow.
fn places_under(job: Job, places: [Size], top: Size, edit searches: Searches) -> List<Size> {
  proved require top < job.inks.size and places.size == job.inks.size
  proved require are_right(job, places, searches)
  claim lists_places_under(job, places, [top], result)
  claim are_right(job, places, searches)
  claim never panics
  claim terminates

  directly_under = job.inks[top].after
  skipped = each_once(directly_under.filter(ink => job.inks[ink].is_skipped))
  further_under = searches.get_or_insert_by(skipped, () => search_places(job, places, skipped))
  under = each_once(printed_places(job, places, directly_under) + further_under)
  proof places_add_up(job, places, top, skipped, further_under, under)
  under
}

// The new places of the printed inks that one of `tops` has to follow.
fn search_places(job: Job, places: [Size], tops: [Size]) -> List<Size> {
  proved require places.size == job.inks.size and every top in tops { top < job.inks.size }
  claim lists_places_under(job, places, tops, result)
  claim never panics
  claim terminates

  printed_places(job, places, inks_under(job, tops).keys())
}

// Sorts them and drops any repeats. The copy gives back the memory that those took.
fn each_once(take indexes: List<Size>) -> List<Size> {
  claim every index: Size { result.has(index) == (old indexes).has(index) }

  indexes.sort()
  indexes.dedup()
  copy indexes[..]
}

fn printed_places(job: Job, places: [Size], inks: [Size]) -> List<Size> {
  inks.filter(ink => not job.inks[ink].is_skipped).map(ink => places[ink])
}

fn printed_inks(job: Job) -> List<Size> {
  claim lists_printed(job, result)
  claim if job.inks.all(ink => not ink.is_skipped) {
    result.size == job.inks.size and every at, ink in result { ink == at }
  }

  List.filled_by(job.inks.size, ink => Size(ink)).filter(ink => not job.inks[ink].is_skipped)
}

// The inks that one of `tops` has to follow, either directly or through skipped inks alone. So with
// "a < b < c", a still goes down before c when b is skipped. Each is mapped to the next ink on a
// shortest way up to `tops`. Ties go by the list of inks, and not by the order of the file's lines.
fn inks_under(job: Job, tops: [Size]) -> Map<Size, Size> {
  proved require every top in tops { top < job.inks.size }
  claim every ink: Size { result.has(ink) == goes_under_any(job, ink, tops) }
  claim every ink, _ in result { ink < job.inks.size }
  claim never panics
  claim terminates

  // One of `tops` may also be found under another. It's in the queue already, and going through
  // its orders a second time would only be slower.
  queued_first = Set.of(tops)
  var found = Map<Size, Size>(), queue = copy tops, at = 0
  while at < queue.size {
    // All that's found goes under one of `tops`.
    invariant is_search(job, tops, found, queue)

    // Nothing is missing right under the part of the queue that's done.
    invariant every done in 0..at { has_all_after(job, found, queue[done]) }

    invariant 0 <= at <= queue.size <= found.size + tops.size
    decreases job.inks.size + tops.size - at

    proof pigeonhole_in_range(found.keys(), ink => ink, 0, job.inks.size)
    later = queue[at]
    directly_under = job.inks[later].after.sorted()
    for seen, earlier in directly_under {
      invariant at < queue.size <= found.size + tops.size and queue[at] == later
      invariant is_search(job, tops, found, queue)
      invariant every done in 0..at { has_all_after(job, found, queue[done]) }
      invariant every ink in directly_under[..seen] { found.has(ink) }

      if found.has(earlier) { continue }
      proof one_step_down(job, earlier, later, tops)
      found[earlier] = later
      if job.inks[earlier].is_skipped and not queued_first.has(earlier) { queue.push(earlier) }
    }

    at += 1
  }

  proof search_is_complete(job, tops, found, queue)
  found
}

// The skipped inks that put `bottom` before `top`, from the top down.
fn inks_between(job: Job, top: Size, bottom: Size) -> List<Size> {
  require top < job.inks.size

  // A long circle would be slow to word if each of its steps took a search.
  if job.inks[top].after.has(bottom) { return [] }

  next_up = inks_under(job, [top])
  var between = List<Size>(), ink = bottom
  loop {
    ink = next_up.get(ink) else panic("top has to follow bottom")
    if ink == top { return between.reversed() }
    between.push(ink)
  }
}
