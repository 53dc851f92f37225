// Writes a generated job in two ways, such as with skipped inks and without them, and expects the
// same answer for both.
import sim
import ./helpers { Few, answer_to }
import ./job { CoatCount }
import ./model
import ./requests { DrawnInk, DrawnJob, Request, going_up_in_rank }
import ./sheet_reader { expect_true_circle }

test "coats lines whose counts are all 1 don't change the answer" (drawn: DrawnJob) {
  whole = drawn.request()
  for request in [whole, whole.without_circles()] {
    coats = request.flashes.map(_ => CoatCount(1))
    expect Request { ..request, coats }.answer() == request.answer()
  }
}

test "moving and repeating order lines doesn't change the answer" (drawn: DrawnJob) {
  whole = drawn.request()
  for request in [whole.without_one_ink_circles(), whole.without_circles()] {
    var moved = List<(Int, Int)>()
    for pair in request.orders {
      for _ in 0..sim.one_of([1, 2]) { moved.insert(Sim.below(moved.size + 1), pair) }
    }

    expect Request { ..request, orders: moved }.answer() == request.answer()
  }
}

// The job file as the operator would have had to write it without a skip line. It has every order
// that the whole job puts between two of the inks that are left.
fn Request.text_with_only(self, left: [Size]) -> Text {
  whole = @job()
  var text = "stations: {@stations}\ndryers: {@dryers}\n"
  for ink in left {
    text.add("inks: ink{ink}\ncoats: {@coats_of(ink)} of ink{ink}\n")
    if @flashes[ink] { text.add("flash: ink{ink}\n") }
    for earlier in left {
      if model.follows(whole, ink, earlier) { text.add("order: ink{earlier} < ink{ink}\n") }
    }
  }

  text
}

fn expect_as_if_taken_out(request: Request, left: [Size], skipped: [Size]) {
  names = skipped.map(ink => "ink{ink}").join(", ")
  answer = answer_to("skip: {names}\n{request.job_text()}")
  if left.any(ink => model.follows(request.job(), ink, ink)) {
    expect_true_circle(request, answer)
    expect left.any(ink => answer.contains(": ink{ink} <"))
    return
  }

  by_hand = answer_to(request.text_with_only(left))
  if not skipped.is_empty() and by_hand.cut('\n') is (counts, some(rest)) {
    expect answer == "{counts}\nSkipped: {names}\n{rest}"
  } else {
    expect answer == by_hand
  }
}

test "skipping inks gives the answer for a file that never had them, but has the same order" (
  inks: [DrawnInk; 7],
  pairs: List<(u8, u8)>,
  room: Few,
  dryers: Few,
) {
  all = List.filled_by(inks.size, ink => Size(ink))
  printed = Sim.below(inks.size)
  left = all.filter(ink => ink == printed or Sim.below(2) == 0)
  orders = pairs.map(((a, b)) => (Int(a) % inks.size, Int(b) % inks.size))
  ranked = going_up_in_rank(inks, orders)
  among_skipped = orders.filter(((a, b)) => not left.has(a) and not left.has(b))
  for some_orders in [orders, ranked, ranked + orders.first_items(1), ranked + among_skipped] {
    request = Request {
      stations: left.size + room,
      dryers,
      flashes: inks.map(ink => ink.needs_flash),
      orders: some_orders,
      coats: inks.map(ink => CoatCount(ink.coats)),
    }

    expect_as_if_taken_out(request, left, all.filter(ink => not left.has(ink)))
  }
}

test "an empty skip line doesn't change the answer" (drawn: DrawnJob, coats: List<CoatCount>) {
  whole = Request { ..drawn.request(), coats }
  for request in [whole, whole.without_circles()] {
    expect answer_to(request.job_text() + "skip:") == request.answer()
  }
}
