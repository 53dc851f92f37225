// Checks the choice among plans that tie against README.md's rules, with the model's counts.
import ./helpers { Few }
import ./job { CoatCount }
import ./model
import ./requests { DrawnInk, Request, going_up_in_rank }
import ./sheet_reader { expect_sheet_works, printed_inks }

// The same job, but its inks can only go down in this order.
fn Request.in_order(self, order: [Size]) -> Request {
  Request { ..self, orders: List.filled_by(order.size - 1, at => (order[at], order[at + 1])) }
}

fn Request.fewest_revolutions(self) -> Int? { model.fewest_revolutions(@job()) }

// README.md's rule for an order that saves a revolution.
fn quicker_order(request: Request, usual: [Size], finishers: [Size]) -> List<Size> {
  fewest = usual.map(ink => request.coats_of(ink)).min()
  starters = usual.filter(
    ink => request.coats_of(ink) == fewest and request.orders.all(((_, later)) => later != ink)
  )
  for last in reverse finishers.sorted() {
    others = usual.filter(ink => ink != last)
    if request.stations > usual.size + 1 { return others + [last] }
    first = starters.first_where(ink => ink != last) else continue
    return [first] + others.filter(ink => ink != first) + [last]
  }

  panic("only a flash at the end can save a revolution")
}

fn expect_tie_breaks(request: Request) {
  sheet = request.answer()
  expect_sheet_works(request, sheet)
  revolutions = sheet.count("Revolution ")
  expect revolutions == request.fewest_revolutions()

  var order = model.usual_order(request.job())
  is_usual_order_slower = request.in_order(order).fewest_revolutions() != revolutions
  expect sheet.contains("Reordered") == is_usual_order_slower
  if is_usual_order_slower {
    finishers = order.filter(
      ink => request.flashes[ink] and request.orders.all(((earlier, _)) => earlier != ink)
    )
    order = quicker_order(request, order, finishers)
  }

  expect printed_inks(sheet) == order
  dryers = sheet.count("  dryer\n")
  if dryers > 0 {
    fewer = Request { ..request.in_order(order), dryers: dryers - 1 }
    expect fewer.fewest_revolutions() != revolutions
  }
}

test "ties are broken as README.md says, by a full search's count" (
  inks: [DrawnInk; 4],
  pairs: List<(Few, Few)>,
  more_stations: Few,
  more_dryers: Few,
) {
  set_time_limit(120s)
  expect_tie_breaks(Request {
    stations: 5 + more_stations,
    dryers: 1 + more_dryers,
    flashes: inks.map(ink => ink.needs_flash),
    orders: going_up_in_rank(inks, pairs.map(((a, b)) => (Int(a), Int(b)))),
  })
}

test "ties are broken as README.md says, for every choice of flashes among three inks" {
  flashes: List<Bool> = [each(false, true), each(false, true), each(false, true)]
  orders: List<(Int, Int)> = each([], [(1, 2)], [(2, 0)])
  expect_tie_breaks(Request { stations: each(4..10), dryers: 3, flashes, orders })
}

test "ties are broken as README.md says in a job with coats, by a full search's count" (
  inks: [DrawnInk; 4],
  pairs: List<(Few, Few)>,
  more_stations: Few,
  more_dryers: Few,
) {
  set_time_limit(120s)
  full = Request {
    stations: 5,
    dryers: 1 + more_dryers,
    flashes: inks.map(ink => ink.needs_flash),
    orders: going_up_in_rank(inks, pairs.map(((a, b)) => (Int(a), Int(b)))),
    coats: inks.map(ink => CoatCount(ink.coats)),
  }

  expect_tie_breaks(full)
  expect_tie_breaks(Request { ..full, stations: 5 + min(more_stations, 2) })
}

test "with a station to spare, an order can save a revolution whichever ink starts" {
  flashes: List<Bool> = [false, true, true, false]
  request = Request { stations: 7, dryers: 2, flashes, orders: [(0, 3)], coats: [2, 2, 2, 1] }
  expect_tie_breaks(request)
  expect printed_inks(request.answer()) == [0, 1, 3, 2]
}
