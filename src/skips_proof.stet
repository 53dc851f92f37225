// What has to be left of a job once its skipped inks are out, as the proofs know it. None of this
// runs.
part of skips

// Whether this has the index of each ink that isn't skipped, in order, and nothing else.
spec fn lists_printed(job: Job, printed: [Size]) -> Bool {
  (every ink in printed { ink < job.inks.size and not job.inks[ink].is_skipped })
    and (every ink in 0..job.inks.size { job.inks[ink].is_skipped or printed.has(ink) })
    and every j in 0..printed.size {
      every i in 0..j { printed[i] < printed[j] }
    }
}

// Whether `left` is for the same press, and has just these inks, with their coats and flashes.
spec fn has_just_printed(job: Job, printed: [Size], left: Job) -> Bool {
  left.stations == job.stations
    and left.dryers == job.dryers
    and left.inks.size == printed.size
    and every place, ink in printed {
      ink < job.inks.size
        and left.inks[place].name == job.inks[ink].name
        and left.inks[place].coats == job.inks[ink].coats
        and left.inks[place].needs_flash == job.inks[ink].needs_flash
    }
}

// Whether `left` loses no order between two of these inks, and adds none.
spec fn has_same_order(job: Job, printed: [Size], left: Job) -> Bool {
  every i, earlier in printed {
    every j, later in printed { must_follow(left, j, i) == goes_under(job, earlier, later) }
  }
}

// A count of inks. Unlike a bare Int in an `any`, it has no limit.
spec data Between { count: Int }

// Whether the job's orders lead from one ink to the other, with only skipped inks between them.
spec fn goes_under(job: Job, earlier: Int, later: Int) -> Bool {
  any between: Between { is_under_by(job, earlier, later, between.count) }
}

spec fn is_under_by(job: Job, earlier: Int, later: Int, between: Int) -> Bool {
  if between <= 0 { return must_follow(job, later, earlier) }
  any next, ink in job.inks {
    ink.is_skipped
      and must_follow(job, next, earlier)
      and is_under_by(job, next, later, between - 1)
  }
}

// Whether `after` has the place of each printed ink that goes under `top`, and nothing else.
spec fn lists_places_under(job: Job, places: [Size], top: Size, after: [Size]) -> Bool {
  places.size == job.inks.size and every place: Size {
    after.has(place) == any earlier, ink in job.inks {
      places[earlier] == place and not ink.is_skipped and goes_under(job, earlier, top)
    }
  }
}

// No two printed inks share a place, so the places under an ink stand for just the inks under it.
proof fn keeps_order(job: Job, printed: [Size], places: [Size], left: Job) {
  require lists_printed(job, printed)
  require places.size == job.inks.size and left.inks.size == printed.size
  require every place, ink in printed { places[ink] == place }
  require every place, ink in printed {
    lists_places_under(job, places, ink, left.inks[place].after)
  }

  claim has_same_order(job, printed, left)
}

// Whether each ink that's found goes under `top`, and the queue has `top` and the skipped ones.
spec fn is_search(job: Job, top: Size, found: Map<Size, Size>, queue: [Size]) -> Bool {
  queue.size > 0
    and queue[0] == top
    and (every ink, _ in found {
      ink < job.inks.size
        and goes_under(job, ink, top)
        and (queue.has(ink) or not job.inks[ink].is_skipped)
    })
    and every ink in queue {
      ink < job.inks.size and (ink == top or found.has(ink) and job.inks[ink].is_skipped)
    }
}

// Whether each ink that `later` has to follow directly is found.
spec fn has_all_after(job: Job, found: Map<Size, Size>, later: Size) -> Bool {
  later < job.inks.size and every earlier in job.inks[later].after { found.has(earlier) }
}

proof fn one_step_down(job: Job, earlier: Size, later: Size, top: Size) {
  require must_follow(job, later, earlier)
  require later == top or job.inks[later].is_skipped and goes_under(job, later, top)
  claim goes_under(job, earlier, top)

  if later == top { goes_under_by(job, earlier, top, Between { count: 0 }) }
  prove every between: Between {
    if later != top and is_under_by(job, later, top, between.count) {
      goes_under(job, earlier, top)
    }
  } by {
    goes_under_by(job, earlier, top, Between { count: max(between.count, 0) + 1 })
  }
}

proof fn goes_under_by(job: Job, earlier: Size, later: Size, between: Between) {
  require is_under_by(job, earlier, later, between.count)
  claim goes_under(job, earlier, later)
}

// Once the whole queue is done, no ink that goes under `top` is missing.
proof fn search_is_complete(job: Job, top: Size, found: Map<Size, Size>, queue: [Size]) {
  require is_search(job, top, found, queue)
  require every later in queue { has_all_after(job, found, later) }
  claim every ink: Size { found.has(ink) or not goes_under(job, ink, top) }

  prove every ink: Size {
    every between: Between {
      found.has(ink) or not is_under_by(job, ink, top, between.count)
    }
  } by {
    is_found(job, top, found, queue, ink, between.count)
  }
}

proof fn is_found(
  job: Job,
  top: Size,
  found: Map<Size, Size>,
  queue: [Size],
  ink: Size,
  between: Int,
) {
  require is_search(job, top, found, queue)
  require every later in queue { has_all_after(job, found, later) }
  claim found.has(ink) or not is_under_by(job, ink, top, between)
  decreases max(between, 0)

  if between > 0 {
    prove every next, _ in job.inks {
      found.has(next) or not is_under_by(job, next, top, between - 1)
    } by {
      is_found(job, top, found, queue, next, between - 1)
    }
  }
}
