// Chooses the order in which the inks go down.
import graph
import ./job { Job }
import ./plan { Plan, is_valid, must_follow }

// Each of these inks has to go down after the next, and the last one after the first.
pub data OrderLoop { inks: List<Size> }

// The inks as they're listed, except that those which an ink has to follow are pulled ahead of it.
pub fn as_listed(job: Job) -> List<Size> {
  claim if fails {
    every plan: Plan { not is_valid(job, plan) }
  }

  order = from_last_to_first(job)
  if order.size < job.inks.size {
    inks = find_loop(job)
    prove every plan: Plan { not is_valid(job, plan) } by { loop_has_no_plan(job, inks, plan) }
    fail OrderLoop { inks }
  }

  order.reversed()
}

// Takes the last listed ink that no remaining ink has to follow, again and again. If there's a
// loop, it stops short.
fn from_last_to_first(job: Job) -> List<Size> {
  var followers = count_followers(job), free = Heap<Size>(), taken = List<Size>()
  for ink, count in followers {
    if count == 0 { free.push(ink, is_listed_later) }
  }

  while free.pop(is_listed_later) is some(ink) {
    taken.push(ink)
    for earlier in job.inks[ink].after {
      followers[earlier] -= 1
      if followers[earlier] == 0 { free.push(earlier, is_listed_later) }
    }
  }

  taken
}

fn is_listed_later(a: Size, b: Size) -> Bool { a > b }

// For each ink, the number of orders that put another after it.
fn count_followers(job: Job) -> List<Int> {
  var followers = List.filled(job.inks.size, 0)
  for ink in job.inks {
    for earlier in ink.after { followers[earlier] += 1 }
  }

  followers
}

// The edges are sorted so that the same loop is found however the job file's lines are arranged.
fn find_loop(job: Job) -> List<Size> {
  claim follow_each_other(job, result)

  needs = graph.Graph.of(job.inks, (edges, ink) => {
    for earlier in ink.after.sorted() { edges.add(earlier) }
  })

  _ = needs.reverse_toposort() catch cycle {
    inks = cycle.nodes.map(ink => Size(ink))
    if not is_loop(job, inks) { panic("the loop failed its check") }
    return inks
  }

  panic("inks that can't be put in order have a loop")
}

// Whether an ink needs flashing and no ink has to follow it.
pub spec fn can_end_on_flash(job: Job) -> Bool {
  any last in 0..job.inks.size {
    job.inks[last].needs_flash
      and every later in 0..job.inks.size { not must_follow(job, later, last) }
  }
}

// The last listed ink that needs flashing and that no ink has to follow. A job that ends with such
// an ink doesn't have to cool after its last flash.
pub fn flashed_finisher(job: Job) -> Size? {
  claim (result is not none) == can_end_on_flash(job)

  covered = Set.of(job.inks.flat_map(ink => ink.after))
  for index, ink in reverse job.inks {
    if ink.needs_flash and not covered.has(index) { return index }
  }

  none
}

// Whether each of these inks has to follow another of them.
spec fn follow_each_other(job: Job, inks: [Size]) -> Bool {
  inks.size > 0 and every later in inks {
    any earlier in inks { must_follow(job, later, earlier) }
  }
}

fn is_loop(job: Job, inks: [Size]) -> Bool {
  claim if result { follow_each_other(job, inks) }

  for at, ink in inks {
    earlier = inks[(at + 1) % inks.size]
    if ink >= job.inks.size or not job.inks[ink].after.has(earlier) { return false }
  }

  not inks.is_empty()
}

// No ink of a loop can be the first of them to go down.
proof fn loop_has_no_plan(job: Job, inks: [Size], plan: Plan) {
  require follow_each_other(job, inks)
  claim not is_valid(job, plan)

  if is_valid(job, plan) {
    pigeonhole_in_range(plan.steps, step => step.ink, 0, job.inks.size)
    prove inks[0] < job.inks.size
    if plan.steps.find_where(step => inks.has(step.ink)) is some(first) {
      if inks.first_where(ink => must_follow(job, plan.steps[first].ink, ink)) is some(earlier) {
        prove any step in plan.steps { step.ink == earlier }
      }
    }
  }
}
