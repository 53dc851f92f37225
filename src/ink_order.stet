// Chooses the order in which the inks go down.
import graph
import ./job { Job }

// Each of these inks has to go down after the next, and the last one after the first.
pub data OrderLoop { inks: List<Size> }

// The inks as they're listed, except that those which an ink has to follow are pulled ahead of it.
pub fn as_listed(job: Job) -> List<Size> {
  needs = graph.Graph.of(job.inks, (edges, ink) => {
    for earlier in ink.after { edges.add(earlier) }
  })

  order = needs.reverse_toposort() catch cycle {
    fail OrderLoop { inks: cycle.nodes.map(ink => Size(ink)) }
  }

  order.map(ink => Size(ink))
}

// The last listed ink that needs flashing and that no ink has to follow. A job that ends with such
// an ink doesn't have to cool after its last flash.
pub fn flashed_finisher(job: Job) -> Size? {
  covered = Set.of(job.inks.flat_map(ink => ink.after))
  for index, ink in reverse job.inks {
    if ink.needs_flash and not covered.has(index) { return index }
  }

  none
}
