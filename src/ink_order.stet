// Chooses the order in which the inks go down.
import graph
import ./job { Job }
import ./plan { Plan, is_valid, must_follow }

// Each of these inks has to go down after the next, and the last one after the first.
pub data OrderLoop { inks: List<Size> }

// The inks as they're listed, except that those which an ink has to follow are pulled ahead of it.
pub fn as_listed(job: Job) -> List<Size> {
  claim if fails {
    every plan: Plan { not is_valid(job, plan) }
  }

  needs = graph.Graph.of(job.inks, (edges, ink) => {
    for earlier in ink.after { edges.add(earlier) }
  })

  order = needs.reverse_toposort() catch cycle {
    inks = cycle.nodes.map(ink => Size(ink))
    if not is_loop(job, inks) { panic("the loop failed its check") }
    prove every plan: Plan { not is_valid(job, plan) } by { loop_has_no_plan(job, inks, plan) }
    fail OrderLoop { inks }
  }

  order.map(ink => Size(ink))
}

// Whether an ink needs flashing and no ink has to follow it.
pub spec fn can_end_on_flash(job: Job) -> Bool {
  any last in 0..job.inks.size {
    job.inks[last].needs_flash
      and every later in 0..job.inks.size { not must_follow(job, later, last) }
  }
}

// The last listed ink that needs flashing and that no ink has to follow. A job that ends with such
// an ink doesn't have to cool after its last flash.
pub fn flashed_finisher(job: Job) -> Size? {
  claim (result is not none) == can_end_on_flash(job)

  covered = Set.of(job.inks.flat_map(ink => ink.after))
  for index, ink in reverse job.inks {
    if ink.needs_flash and not covered.has(index) { return index }
  }

  none
}

// Whether each of these inks has to follow another of them.
spec fn follow_each_other(job: Job, inks: [Size]) -> Bool {
  inks.size > 0 and every later in inks {
    any earlier in inks { must_follow(job, later, earlier) }
  }
}

fn is_loop(job: Job, inks: [Size]) -> Bool {
  claim if result { follow_each_other(job, inks) }

  for at, ink in inks {
    earlier = inks[(at + 1) % inks.size]
    if ink >= job.inks.size or not job.inks[ink].after.has(earlier) { return false }
  }

  not inks.is_empty()
}

// No ink of a loop can be the first of them to go down.
proof fn loop_has_no_plan(job: Job, inks: [Size], plan: Plan) {
  require follow_each_other(job, inks)
  claim not is_valid(job, plan)

  if is_valid(job, plan) {
    pigeonhole_in_range(plan.steps, step => step.ink, 0, job.inks.size)
    prove inks[0] < job.inks.size
    if plan.steps.find_where(step => inks.has(step.ink)) is some(first) {
      if inks.first_where(ink => must_follow(job, plan.steps[first].ink, ink)) is some(earlier) {
        prove any step in plan.steps { step.ink == earlier }
      }
    }
  }
}
