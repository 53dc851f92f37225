// Chooses the order in which the inks go down.
import graph
import ./job { Job }
import ./plan { must_follow }

// Each of these inks has to go down after the next, and the last one after the first.
pub data OrderLoop { inks: List<Size> }

// The inks as they're listed, except that those which an ink has to follow are pulled ahead of it.
pub fn as_listed(job: Job) -> List<Size> {
  needs = graph.Graph.of(job.inks, (edges, ink) => {
    for earlier in ink.after { edges.add(earlier) }
  })

  order = needs.reverse_toposort() catch cycle {
    fail OrderLoop { inks: cycle.nodes.map(ink => Size(ink)) }
  }

  order.map(ink => Size(ink))
}

// Whether an ink needs flashing and no ink has to follow it.
pub spec fn can_end_on_flash(job: Job) -> Bool {
  any last in 0..job.inks.size {
    job.inks[last].needs_flash
      and every later in 0..job.inks.size { not must_follow(job, later, last) }
  }
}

// The last listed ink that needs flashing and that no ink has to follow. A job that ends with such
// an ink doesn't have to cool after its last flash.
pub fn flashed_finisher(job: Job) -> Size? {
  claim (result is not none) == can_end_on_flash(job)

  covered = Set.of(job.inks.flat_map(ink => ink.after))
  for index, ink in reverse job.inks {
    if ink.needs_flash and not covered.has(index) { return index }
  }

  none
}
