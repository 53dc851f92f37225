// Proves that the inks are put in order. None of this runs.
part of ink_order

// Whether every ink that has to follow this one is taken.
spec fn is_uncovered(job: Job, taken: [Size], ink: Int) -> Bool {
  every later in 0..job.inks.size {
    if must_follow(job, later, ink) { taken.has(later) }
  }
}

spec fn is_left(job: Job, taken: [Size], ink: Size) -> Bool {
  ink < job.inks.size and not taken.has(ink)
}

spec fn is_free(job: Job, taken: [Size], ink: Size) -> Bool {
  is_left(job, taken, ink) and is_uncovered(job, taken, ink)
}

spec fn is_last_free(job: Job, taken: [Size], ink: Size) -> Bool {
  is_free(job, taken, ink)
    and every other in ink + 1..job.inks.size { not is_free(job, taken, other) }
}

spec fn takes_last_free(job: Job, taken: [Size]) -> Bool {
  every at in 0..taken.size { is_last_free(job, taken[..at], taken[at]) }
}

// The number of orders that put an ink after this one, among the first `end` that aren't taken.
spec fn followers_below(job: Job, taken: [Size], ink: Size, end: Int) -> Int {
  require 0 <= end <= job.inks.size
  claim result >= 0

  if end == 0 { return 0 }
  own = if taken.has(end - 1) { 0 } else { job.inks[end - 1].after.count_of(ink) }
  followers_below(job, taken, ink, end - 1) + own
}

spec fn followers_left(job: Job, taken: [Size], ink: Size) -> Int {
  followers_below(job, taken, ink, job.inks.size)
}

spec fn are_counted(job: Job, taken: [Size], followers: [Int]) -> Bool {
  followers.size == job.inks.size
    and every ink in 0..job.inks.size { followers[ink] == followers_left(job, taken, ink) }
}

proof fn zero_means_free(job: Job, taken: [Size], followers: [Int]) {
  require are_counted(job, taken, followers)
  claim every ink in 0..job.inks.size {
    is_free(job, taken, ink) == (not taken.has(ink) and followers[ink] == 0)
  } by {
    none_left(job, taken, ink)
  }
}

proof fn none_left(job: Job, taken: [Size], ink: Size) {
  claim (followers_left(job, taken, ink) == 0) == is_uncovered(job, taken, ink)
}

proof fn one_fewer_left(job: Job, taken: [Size], later: Size, ink: Size) {
  require later < job.inks.size, not taken.has(later)
  claim followers_left(job, taken, ink)
    == followers_left(job, taken + [later], ink) + job.inks[later].after.count_of(ink)
}

proof fn one_more_taken(job: Job, taken: [Size], ink: Size) {
  require takes_last_free(job, taken), is_last_free(job, taken, ink)
  claim takes_last_free(job, taken + [ink])
  claim taken.size < job.inks.size
  claim every earlier in job.inks[ink].after { earlier != ink and not taken.has(earlier) }
  claim every other in 0..job.inks.size {
    followers_left(job, taken, other)
      == followers_left(job, taken + [ink], other) + job.inks[ink].after.count_of(other)
  } by {
    one_fewer_left(job, taken, ink, other)
  }

  pigeonhole_in_range(taken + [ink], other => other, 0, job.inks.size)
}

proof fn reversal_is_usual_order(job: Job, taken: [Size]) {
  require takes_last_free(job, taken), taken.size >= job.inks.size
  claim is_print_order(job, taken.reversed())
  claim is_usual_order(job, taken.reversed())

  pigeonhole_in_range(taken, ink => ink, 0, job.inks.size)

  // An ink that's passed over for one listed above it wasn't free yet.
  prove every later in 0..taken.size {
    every at in 0..later {
      taken[later] < taken[at]
        or any between in at..later { must_follow(job, taken[between], taken[later]) }
    }
  }
}

// In a valid plan, the last to go down of the inks that are left would be free.
proof fn stuck_has_no_plan(job: Job, taken: [Size], plan: Plan) {
  require taken.size < job.inks.size, every ink in 0..job.inks.size { not is_free(job, taken, ink) }
  claim not is_valid(job, plan)

  if is_valid(job, plan) {
    pigeonhole_in_range(plan.steps, step => step.ink, 0, job.inks.size)
    if plan.steps.find_last_where(step => not taken.has(step.ink)) is some(last) {
      // Whatever has to follow it comes later, and so is taken.
      prove is_free(job, taken, plan.steps[last].ink)
    } else {
      pigeonhole(plan.steps, step => step.ink, taken)
    }
  }
}

proof fn some_ink_is_left(job: Job, taken: [Size]) {
  require taken.size < job.inks.size
  claim any ink in 0..job.inks.size { not taken.has(ink) }

  if every ink in 0..job.inks.size { taken.has(ink) } {
    pigeonhole(range_list(0, job.inks.size), ink => ink, taken.map(ink => Int(ink)))
  }
}

// Putting the inks in order doesn't change how many undercoats there are.
pub proof fn undercoats_are_counted(job: Job, order: [Size], end: Int) {
  require is_print_order(job, order), 0 <= end <= job.inks.size
  claim order.sum(ink => if ink < end { undercoats_of(job, ink) } else { 0 })
    == job.inks[..end].sum(ink => ink.coats - 1)

  if end > 0 {
    undercoats_are_counted(job, order, end - 1)
    pigeonhole_in_range(order, ink => ink, 0, job.inks.size)
  }
}

// Putting the inks in order doesn't change how many are flashed.
pub proof fn flashes_are_counted(job: Job, order: [Size], end: Int) {
  require is_print_order(job, order), 0 <= end <= job.inks.size
  claim order.count(ink => ink < end and job.inks[ink].needs_flash)
    == job.inks[..end].count(ink => ink.needs_flash)

  if end > 0 {
    flashes_are_counted(job, order, end - 1)
    pigeonhole_in_range(order, ink => ink, 0, job.inks.size)
  }
}
