// What has to be left of a job once its skipped inks are out, as the proofs know it. None of this
// runs.
part of skips

// Whether this has the index of each ink that isn't skipped, in order, and nothing else.
spec fn lists_printed(job: Job, printed: [Size]) -> Bool {
  (every ink in printed { ink < job.inks.size and not job.inks[ink].is_skipped })
    and (every ink in 0..job.inks.size { job.inks[ink].is_skipped or printed.has(ink) })
    and every j in 0..printed.size {
      every i in 0..j { printed[i] < printed[j] }
    }
}

// Whether `left` is for the same press, and has just these inks, with their coats and flashes.
spec fn has_just_printed(job: Job, printed: [Size], left: Job) -> Bool {
  left.stations == job.stations
    and left.dryers == job.dryers
    and left.inks.size == printed.size
    and every place, ink in printed {
      ink < job.inks.size
        and left.inks[place].name == job.inks[ink].name
        and left.inks[place].coats == job.inks[ink].coats
        and left.inks[place].needs_flash == job.inks[ink].needs_flash
    }
}

// Whether `left` loses no order between two of these inks, and adds none.
spec fn has_same_order(job: Job, printed: [Size], left: Job) -> Bool {
  every i, earlier in printed {
    every j, later in printed { must_follow(left, j, i) == goes_under(job, earlier, later) }
  }
}

// A count of inks. Unlike a bare Int in an `any`, it has no limit.
spec data Between { count: Int }

// Whether the job's orders lead from one ink to the other, with only skipped inks between them.
spec fn goes_under(job: Job, earlier: Int, later: Int) -> Bool {
  any between: Between { is_under_by(job, earlier, later, between.count) }
}

spec fn is_under_by(job: Job, earlier: Int, later: Int, between: Int) -> Bool {
  if between <= 0 { return must_follow(job, later, earlier) }
  any next, ink in job.inks {
    ink.is_skipped
      and must_follow(job, next, earlier)
      and is_under_by(job, next, later, between - 1)
  }
}

spec fn goes_under_any(job: Job, earlier: Int, tops: [Size]) -> Bool {
  any top in tops { goes_under(job, earlier, top) }
}

// Whether `after` has the place of each printed ink that goes under one of `tops`, and nothing
// else.
spec fn lists_places_under(job: Job, places: [Size], tops: [Size], after: [Size]) -> Bool {
  places.size == job.inks.size and every place: Size {
    after.has(place) == any earlier, ink in job.inks {
      places[earlier] == place and not ink.is_skipped and goes_under_any(job, earlier, tops)
    }
  }
}

spec fn are_right(job: Job, places: [Size], searches: Searches) -> Bool {
  every tops, after in searches { lists_places_under(job, places, tops, after) }
}

proof fn places_add_up(
  job: Job,
  places: [Size],
  top: Size,
  skipped: [Size],
  further_under: [Size],
  under: [Size],
) {
  require top < job.inks.size, lists_skipped_under(job, top, skipped)
  require lists_places_under(job, places, skipped, further_under)
  require every place: Size {
    under.has(place)
      == (further_under.has(place)
        or any ink in job.inks[top].after { places[ink] == place and not job.inks[ink].is_skipped })
  }

  claim lists_places_under(job, places, [top], under)

  starts_with_one_step(job, top, skipped)
}

// What goes under `top` is either right under it, or goes under a skipped ink that is.
proof fn starts_with_one_step(job: Job, top: Size, skipped: [Size]) {
  require lists_skipped_under(job, top, skipped)
  claim every ink: Size {
    goes_under(job, ink, top) == (must_follow(job, top, ink) or goes_under_any(job, ink, skipped))
  }

  prove every ink: Size {
    every between: Between {
      if is_under_by(job, ink, top, between.count) and between.count > 0 {
        goes_under_any(job, ink, skipped)
      }
    }
  } by {
    spec fewer = Between { count: between.count - 1 }
    one_step_up(job, top, skipped, ink, fewer.count)
  }

  prove every ink: Size {
    every next in skipped {
      every between: Between {
        if is_under_by(job, ink, next, between.count) { goes_under(job, ink, top) }
      }
    }
  } by {
    one_step_up(job, top, skipped, ink, max(between.count, 0))
  }
}

// Whether this has just the skipped inks that `top` has to follow directly.
spec fn lists_skipped_under(job: Job, top: Size, skipped: [Size]) -> Bool {
  every ink: Size {
    skipped.has(ink)
      == (ink < job.inks.size and job.inks[ink].is_skipped and must_follow(job, top, ink))
  }
}

proof fn one_step_up(job: Job, top: Size, skipped: [Size], ink: Size, between: Int) {
  require lists_skipped_under(job, top, skipped), between >= 0
  claim is_under_by(job, ink, top, between + 1)
    == any next in skipped { is_under_by(job, ink, next, between) }
  decreases between

  if between > 0 {
    prove every above, _ in job.inks {
      is_under_by(job, above, top, between)
        == any next in skipped { is_under_by(job, above, next, between - 1) }
    } by {
      one_step_up(job, top, skipped, above, between - 1)
    }
  }
}

// No two printed inks share a place, so the places under an ink stand for just the inks under it.
proof fn keeps_order(job: Job, printed: [Size], places: [Size], left: Job) {
  require lists_printed(job, printed)
  require places.size == job.inks.size and left.inks.size == printed.size
  require every place, ink in printed { places[ink] == place }
  require every place, ink in printed {
    lists_places_under(job, places, [ink], left.inks[place].after)
  }

  claim has_same_order(job, printed, left)
}

// Whether each ink that's found goes under one of `tops`, and the queue has those and the skipped
// ones.
spec fn is_search(job: Job, tops: [Size], found: Map<Size, Size>, queue: [Size]) -> Bool {
  (every top in tops { queue.has(top) })
    and (every ink, _ in found {
      ink < job.inks.size
        and goes_under_any(job, ink, tops)
        and (queue.has(ink) or not job.inks[ink].is_skipped)
    })
    and every ink in queue {
      ink < job.inks.size and (tops.has(ink) or found.has(ink) and job.inks[ink].is_skipped)
    }
}

// Whether each ink that `later` has to follow directly is found.
spec fn has_all_after(job: Job, found: Map<Size, Size>, later: Size) -> Bool {
  later < job.inks.size and every earlier in job.inks[later].after { found.has(earlier) }
}

proof fn one_step_down(job: Job, earlier: Size, later: Size, tops: [Size]) {
  require must_follow(job, later, earlier)
  require tops.has(later) or job.inks[later].is_skipped and goes_under_any(job, later, tops)
  claim goes_under_any(job, earlier, tops)

  goes_under_by(job, earlier, later, Between { count: 0 })
  prove every top in tops {
    every between: Between {
      if not tops.has(later) and is_under_by(job, later, top, between.count) {
        goes_under(job, earlier, top)
      }
    }
  } by {
    goes_under_by(job, earlier, top, Between { count: max(between.count, 0) + 1 })
  }
}

proof fn goes_under_by(job: Job, earlier: Size, later: Size, between: Between) {
  require is_under_by(job, earlier, later, between.count)
  claim goes_under(job, earlier, later)
}

// Once the whole queue is done, no ink that goes under one of `tops` is missing.
proof fn search_is_complete(job: Job, tops: [Size], found: Map<Size, Size>, queue: [Size]) {
  require is_search(job, tops, found, queue)
  require every later in queue { has_all_after(job, found, later) }
  claim every ink: Size { found.has(ink) or not goes_under_any(job, ink, tops) }

  prove every ink: Size {
    every between: Between {
      found.has(ink) or every top in tops { not is_under_by(job, ink, top, between.count) }
    }
  } by {
    is_found(job, tops, found, queue, ink, between.count)
  }
}

proof fn is_found(
  job: Job,
  tops: [Size],
  found: Map<Size, Size>,
  queue: [Size],
  ink: Size,
  between: Int,
) {
  require is_search(job, tops, found, queue)
  require every later in queue { has_all_after(job, found, later) }
  claim found.has(ink) or every top in tops { not is_under_by(job, ink, top, between) }
  decreases max(between, 0)

  if between > 0 {
    prove every next, _ in job.inks {
      found.has(next) or every top in tops { not is_under_by(job, next, top, between - 1) }
    } by {
      is_found(job, tops, found, queue, next, between - 1)
    }
  }
}
