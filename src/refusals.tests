// Checks that a generated job is refused just if it can't fit, and for the first true reason.
import sim
import ./job { CoatCount }
import ./model
import ./requests { DrawnJob, Request }
import ./sheet_reader { counted, expect_sheet_works, expect_true_circle }

fn expect_right_answer(request: Request) {
  answer = request.answer()
  flashed = List
    .filled_by(request.flashes.size, ink => ink)
    .filter(ink => request.flashes[ink] or request.coats_of(ink) > 1)
  screens = counted(request.flashes.size, "screen")
  needed = request.flashes.size + min(flashed.size, 1)
  if model.has_circle(request.job()) {
    expect_true_circle(request, answer)
  } else if not flashed.is_empty() and request.dryers == 0 {
    expect answer == "there's no dryer to flash {flashed.map(ink => "ink{ink}").join(", ")}"
  } else if request.stations < needed {
    tools = if flashed.is_empty() { screens } else { "{screens} and a dryer" }
    expect answer == "it needs {needed} stations, for {tools}, and the press has {request.stations}"
    larger = Request { ..request, stations: needed }
    expect_sheet_works(larger, larger.answer())
  } else {
    expect_sheet_works(request, answer)
  }
}

// Most drawn orders have a circle, so the job is tried with only some of them too.
test "a refusal gives the first reason that's true of the job" (drawn: DrawnJob) {
  request = drawn.request()
  expect_right_answer(request)
  expect_right_answer(request.without_one_ink_circles())
  expect_right_answer(request.without_circles())
}

test "a job with coats is refused for the first reason that's true of it" (
  drawn: DrawnJob,
  coats: List<CoatCount>,
) {
  request = Request { ..drawn.request(), coats }
  expect_right_answer(request)
  ordered = request.without_circles()
  expect_right_answer(ordered)
  expect_right_answer(Request { ..ordered, flashes: ordered.flashes.map(_ => false) })
}

// Drawn orders seldom have a long circle as their only one.
test "a long circle is named in full" (drawn: DrawnJob) {
  request = drawn.request()
  var inks = List<Int>()
  for ink in 0..request.flashes.size { inks.insert(Sim.below(ink + 1), ink) }

  // The inks from `length` on hang from the circle, and aren't in it.
  length = 1 + Sim.below(inks.size)
  orders =
    List.filled_by(inks.size - 1, at => (inks[at], inks[at + 1])) + [(inks[length - 1], inks[0])]
  expect_right_answer(Request { ..request, orders })
}
