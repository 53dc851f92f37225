// Generated jobs, each of which can be written as a job file or given to the model.
import ./helpers { Few, answer_to }
import ./job { CoatCount, Ink, Job }

// The job as the test wrote it. An ink's name is "ink" and its index.
pub data Request {
  stations: Int,
  dryers: Int,
  flashes: List<Bool>,
  orders: List<(Int, Int)>,     // In each pair, the first ink has to go down before the second.
  coats: List<CoatCount> = [],  // An ink that's past the end of this isn't on a coats line.
}

pub fn Request.coats_of(self, ink: Int) -> CoatCount { @coats.get(ink) else 1 }

pub fn Request.job_text(self) -> Text {
  var text = "stations: {@stations}\ndryers: {@dryers}\n"
  for ink, needs_flash in @flashes {
    text.add("inks: ink{ink}\n")
    if needs_flash { text.add("flash: ink{ink}\n") }
    if @coats.get(ink) is some(count) { text.add("coats: {count} of ink{ink}\n") }
  }

  for (earlier, later) in @orders { text.add("order: ink{earlier} < ink{later}\n") }
  text
}

// The job for the model, which doesn't go through the job file.
pub fn Request.job(self) -> Job {
  var inks = List.filled_by(@flashes.size, ink => Ink {
    name: "",
    coats: @coats_of(ink),
    needs_flash: @flashes[ink],
  })

  for (earlier, later) in @orders { inks[later].after.push(earlier) }
  Job { stations: @stations, dryers: @dryers, inks }
}

pub fn Request.answer(self) -> Text { answer_to(@job_text()) }

// Keeps just the orders that put an ink before one that's listed above it, which can't make a
// circle.
pub fn Request.without_circles(self) -> Request {
  Request { ..self, orders: @orders.filter(((earlier, later)) => earlier > later) }
}

pub fn Request.without_one_ink_circles(self) -> Request {
  Request { ..self, orders: @orders.filter(((earlier, later)) => earlier != later) }
}

pub type FewCoats = Int where 1 <= it <= 3

pub data DrawnInk { needs_flash: Bool, rank: Few, coats: FewCoats }

// The orders that go from a lower rank to a higher one, and so can't make a circle.
pub fn going_up_in_rank(inks: [DrawnInk], orders: [(Int, Int)]) -> List<(Int, Int)> {
  orders.filter(((earlier, later)) => inks[earlier].rank < inks[later].rank)
}

// Any job, which may have a circle, no dryer or too few stations.
pub data DrawnJob { first: Bool, others: List<Bool>, pairs: List<(u8, u8)>, room: Few, dryers: Few }

pub fn DrawnJob.request(self) -> Request {
  flashes = [@first] + @others
  Request {
    stations: max(1, flashes.size - 1 + @room),
    dryers: @dryers,
    flashes,
    orders: @pairs.map(((a, b)) => (Int(a) % flashes.size, Int(b) % flashes.size)),
  }
}
