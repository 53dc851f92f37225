// Reads what's printed as an operator would, and follows a sheet one stop at a time. It shares no
// code with the planner's own check.
import sim
import ./helpers { Few, answer_to }
import ./job { CoatCount, Ink, Job }
import ./model

// The job as the test wrote it. An ink's name is "ink" and its index.
type Request {
  stations: Int,
  dryers: Int,
  flashes: List<Bool>,
  orders: List<(Int, Int)>,     // In each pair, the first ink has to go down before the second.
  coats: List<CoatCount> = [],  // An ink that's past the end of this isn't on a coats line.
}

fn Request.coats_of(self, ink: Int) -> CoatCount { @coats.get(ink) else 1 }

fn Request.job_text(self) -> Text {
  var text = "stations: {@stations}\ndryers: {@dryers}\n"
  for ink, needs_flash in @flashes {
    text.add("inks: ink{ink}\n")
    if needs_flash { text.add("flash: ink{ink}\n") }
    if @coats.get(ink) is some(count) { text.add("coats: {count} of ink{ink}\n") }
  }

  for (earlier, later) in @orders { text.add("order: ink{earlier} < ink{later}\n") }
  text
}

// The job for the model, which doesn't go through the job file.
fn Request.job(self) -> Job {
  var inks = List.filled_by(@flashes.size, ink => Ink {
    name: "",
    coats: @coats_of(ink),
    needs_flash: @flashes[ink],
  })

  for (earlier, later) in @orders { inks[later].after.push(earlier) }
  Job { stations: @stations, dryers: @dryers, inks }
}

fn Request.answer(self) -> Text { answer_to(@job_text()) }

// Keeps just the orders that put an ink before one that's listed above it, which can't make a
// circle.
fn Request.without_circles(self) -> Request {
  Request { ..self, orders: @orders.filter(((earlier, later)) => earlier > later) }
}

fn Request.without_one_ink_circles(self) -> Request {
  Request { ..self, orders: @orders.filter(((earlier, later)) => earlier != later) }
}

type FewCoats = Int where 1 <= it <= 3

data DrawnInk { needs_flash: Bool, rank: Few, coats: FewCoats }

// The orders that go from a lower rank to a higher one, and so can't make a circle.
fn going_up_in_rank(inks: [DrawnInk], orders: [(Int, Int)]) -> List<(Int, Int)> {
  orders.filter(((earlier, later)) => inks[earlier].rank < inks[later].rank)
}

fn counted(count: Int, noun: Str) -> Text {
  if count == 1 { "1 {noun}" } else { "{count} {noun}s" }
}

fn number(text: Str) -> Int { text.to_int() else panic("the sheet has a number here") }

// What a section says of each station, with "" for one that it doesn't list.
fn read_section(section: Str, stations: Int) -> List<Text> {
  var ring = List.filled(stations, Text.new())
  for line in section.lines()[1..] {
    (range, some(text)) = line.trim().cut(' ') else panic("a row has two columns")
    (first, last) = range.cut('-')
    for station in number(first)..=number(last else first) {
      if not ring[station - 1].is_empty() { panic("a station is usual twice") }
      ring[station - 1] = text.trim()
    }
  }

  ring
}

// Each dryer works, and an empty station is either a cooling gap or at the end of the ring.
fn expect_no_spare_station(ring: [Text], revolutions: [List<Text>]) {
  for at, held in ring {
    if held == "dryer" { expect revolutions.any(work => work[at] == "flash") }
    if held == "empty" and ring[at..].any(later => later != "empty") {
      expect at > 0
      expect revolutions.any(work => work[at - 1] == "flash" and work[at + 1].starts_with("print"))
    }
  }
}

fn expect_sheet_works(request: Request, sheet: Str) {
  sections = sheet.split_text("\n\n").list()
  ring = read_section(sections[1], request.stations)
  expect not ring.has("") and ring.count(held => held == "dryer") <= request.dryers

  screens = counted(ring.count(held => held.starts_with("screen: ")), "screen")
  dryers = counted(ring.count(held => held == "dryer"), "dryer")
  var heading = "{counted(sections.size - 2, "revolution")}, with {screens} and {dryers}"
  order = printed_inks(sheet)
  if order != model.usual_order(request.job()) {
    heading.add("\nReordered for fewer revolutions: {order.map(ink => "ink{ink}").join(", ")}")
  }

  expect sections[0] == heading
  for index, section in sections[2..] {
    idle = if section.lines().size == 1 { "all" } else { "other" }
    expect section.lines()[0] == "Revolution {index + 1} ({idle} stations idle)"
  }

  expect_no_spare_station(ring, sections[2..].map(section => read_section(section, ring.size)))

  // `printed` has an ink once for each of its coats.
  var printed = List<Int>(), awaits_flash = false, is_hot = false
  for section in sections[2..] {
    for station, work in read_section(section, request.stations) {
      expect (work == "flash") == (awaits_flash and ring[station] == "dryer")
      if work == "flash" {
        awaits_flash = false
      } else if work != "" {
        ink = number(work.trim_prefix("print ink").cut(' ').0)
        (coat, coats) = (printed.count(other => other == ink) + 1, request.coats_of(ink))
        expect work == "print ink{ink}" + if coats > 1 { " (coat {coat} of {coats})" } else { "" }
        expect coat == 1 or printed.last() == ink
        expect ring[station] == "screen: ink{ink}" and not is_hot and not awaits_flash
        expect request.orders.all(((earlier, later)) => later != ink or printed.has(earlier))
        printed.push(ink)
        awaits_flash = coat < coats or request.flashes[ink]
      }

      is_hot = work == "flash"
    }
  }

  wanted = List.filled_by(request.flashes.size, ink => List.filled(request.coats_of(ink), ink))
  expect not awaits_flash and printed.sorted() == wanted.flat_map(coats => coats)
}

type Positive = Int where 1 <= it <= 8

data RankedInk { needs_flash: Bool, rank: u8 }

// An order always goes from a lower rank to a higher one, so every job fits.
test "a shirt that follows the sheet is printed as the job file asks" (
  inks: List<RankedInk>,
  pairs: List<(u8, u8)>,
  free_stations: Positive,
  dryers: Positive,
  coats: List<CoatCount>,
) {
  if inks.is_empty() { return }
  orders = pairs
    .map(((a, b)) => (Int(a) % inks.size, Int(b) % inks.size))
    .filter(((a, b)) => inks[a].rank < inks[b].rank)
  request = Request {
    stations: inks.size + free_stations,
    dryers,
    flashes: inks.map(ink => ink.needs_flash),
    orders,
  }

  coated = Request { ..request, coats }
  for variant in [request, coated, Request { ..coated, stations: inks.size + 1 }] {
    expect_sheet_works(variant, variant.answer())
  }
}

fn printed_inks(sheet: Str) -> List<Size> {
  prints = sheet.lines().filter_map(line => line.cut_text("print ink").1)
  var inks = prints.map(print => Size(number(print.cut(' ').0)))
  inks.dedup()
  inks
}

// The same job, with orders that leave just this order.
fn Request.in_order(self, order: [Size]) -> Request {
  Request { ..self, orders: List.filled_by(order.size - 1, at => (order[at], order[at + 1])) }
}

fn Request.fewest_revolutions(self) -> Int? { model.fewest_revolutions(@job()) }

// README.md's rule for an order that saves a revolution.
fn quicker_order(request: Request, usual: [Size], finishers: [Size]) -> List<Size> {
  fewest = usual.map(ink => request.coats_of(ink)).min()
  starters = usual.filter(
    ink => request.coats_of(ink) == fewest and request.orders.all(((_, later)) => later != ink)
  )
  for last in reverse finishers.sorted() {
    others = usual.filter(ink => ink != last)
    if request.stations > usual.size + 1 { return others + [last] }
    first = starters.first_where(ink => ink != last) else continue
    return [first] + others.filter(ink => ink != first) + [last]
  }

  panic("only a flash at the end can save a revolution")
}

fn expect_tie_breaks(request: Request) {
  sheet = request.answer()
  expect_sheet_works(request, sheet)
  revolutions = sheet.count("Revolution ")
  expect revolutions == request.fewest_revolutions()

  var order = model.usual_order(request.job())
  is_usual_order_slower = request.in_order(order).fewest_revolutions() != revolutions
  expect sheet.contains("Reordered") == is_usual_order_slower
  if is_usual_order_slower {
    finishers = order.filter(
      ink => request.flashes[ink] and request.orders.all(((earlier, _)) => earlier != ink)
    )
    order = quicker_order(request, order, finishers)
  }

  expect printed_inks(sheet) == order
  dryers = sheet.count("  dryer\n")
  if dryers > 0 {
    fewer = Request { ..request.in_order(order), dryers: dryers - 1 }
    expect fewer.fewest_revolutions() != revolutions
  }
}

test "ties are broken as README.md says, by a full search's count" (
  inks: [DrawnInk; 4],
  pairs: List<(Few, Few)>,
  more_stations: Few,
  more_dryers: Few,
) {
  set_time_limit(120s)
  expect_tie_breaks(Request {
    stations: 5 + more_stations,
    dryers: 1 + more_dryers,
    flashes: inks.map(ink => ink.needs_flash),
    orders: going_up_in_rank(inks, pairs.map(((a, b)) => (Int(a), Int(b)))),
  })
}

test "ties are broken as README.md says, for every choice of flashes among three inks" {
  flashes: List<Bool> = [each(false, true), each(false, true), each(false, true)]
  orders: List<(Int, Int)> = each([], [(1, 2)], [(2, 0)])
  expect_tie_breaks(Request { stations: each(4..10), dryers: 3, flashes, orders })
}

test "ties are broken as README.md says in a job with coats, by a full search's count" (
  inks: [DrawnInk; 4],
  pairs: List<(Few, Few)>,
  more_stations: Few,
  more_dryers: Few,
) {
  set_time_limit(120s)
  full = Request {
    stations: 5,
    dryers: 1 + more_dryers,
    flashes: inks.map(ink => ink.needs_flash),
    orders: going_up_in_rank(inks, pairs.map(((a, b)) => (Int(a), Int(b)))),
    coats: inks.map(ink => CoatCount(ink.coats)),
  }

  expect_tie_breaks(full)
  expect_tie_breaks(Request { ..full, stations: 5 + min(more_stations, 2) })
}

test "with a station to spare, an order can save a revolution whichever ink starts" {
  flashes: List<Bool> = [false, true, true, false]
  request = Request { stations: 7, dryers: 2, flashes, orders: [(0, 3)], coats: [2, 2, 2, 1] }
  expect_tie_breaks(request)
  expect printed_inks(request.answer()) == [0, 1, 3, 2]
}

// Any job, which may have a circle, no dryer or too few stations.
data DrawnJob { first: Bool, others: List<Bool>, pairs: List<(u8, u8)>, room: Few, dryers: Few }

fn DrawnJob.request(self) -> Request {
  flashes = [@first] + @others
  Request {
    stations: max(1, flashes.size - 1 + @room),
    dryers: @dryers,
    flashes,
    orders: @pairs.map(((a, b)) => (Int(a) % flashes.size, Int(b) % flashes.size)),
  }
}

fn expect_true_circle(request: Request, reason: Str) {
  circle = reason.strip_prefix("its ink order goes in a circle: ") else panic("it's not a circle")
  inks = circle.split('<').map(name => number(name.trim().trim_prefix("ink")))
  expect inks.size >= 2 and inks.first() == inks.last() and Set.of(inks).size == inks.size - 1
  for at in 1..inks.size { expect request.orders.has((inks[at - 1], inks[at])) }
}

fn expect_right_answer(request: Request) {
  answer = request.answer()
  flashed = List
    .filled_by(request.flashes.size, ink => ink)
    .filter(ink => request.flashes[ink] or request.coats_of(ink) > 1)
  screens = counted(request.flashes.size, "screen")
  needed = request.flashes.size + min(flashed.size, 1)
  if model.has_circle(request.job()) {
    expect_true_circle(request, answer)
  } else if not flashed.is_empty() and request.dryers == 0 {
    expect answer == "there's no dryer to flash {flashed.map(ink => "ink{ink}").join(", ")}"
  } else if request.stations < needed {
    tools = if flashed.is_empty() { screens } else { "{screens} and a dryer" }
    expect answer == "it needs {needed} stations, for {tools}, and the press has {request.stations}"
    larger = Request { ..request, stations: needed }
    expect_sheet_works(larger, larger.answer())
  } else {
    expect_sheet_works(request, answer)
  }
}

// Most drawn orders have a circle, so the job is tried with only some of them too.
test "a refusal gives the first reason that's true of the job" (drawn: DrawnJob) {
  request = drawn.request()
  expect_right_answer(request)
  expect_right_answer(request.without_one_ink_circles())
  expect_right_answer(request.without_circles())
}

test "a job with coats is refused for the first reason that's true of it" (
  drawn: DrawnJob,
  coats: List<CoatCount>,
) {
  request = Request { ..drawn.request(), coats }
  expect_right_answer(request)
  ordered = request.without_circles()
  expect_right_answer(ordered)
  expect_right_answer(Request { ..ordered, flashes: ordered.flashes.map(_ => false) })
}

test "coats lines whose counts are all 1 don't change the answer" (drawn: DrawnJob) {
  whole = drawn.request()
  for request in [whole, whole.without_circles()] {
    coats = request.flashes.map(_ => CoatCount(1))
    expect Request { ..request, coats }.answer() == request.answer()
  }
}

// Drawn orders seldom have a long circle as their only one.
test "a long circle is named in full" (drawn: DrawnJob) {
  request = drawn.request()
  var inks = List<Int>()
  for ink in 0..request.flashes.size { inks.insert(Sim.below(ink + 1), ink) }

  // The inks from `length` on hang from the circle, and aren't in it.
  length = 1 + Sim.below(inks.size)
  orders =
    List.filled_by(inks.size - 1, at => (inks[at], inks[at + 1])) + [(inks[length - 1], inks[0])]
  expect_right_answer(Request { ..request, orders })
}

test "moving and repeating order lines doesn't change the answer" (drawn: DrawnJob) {
  whole = drawn.request()
  for request in [whole.without_one_ink_circles(), whole.without_circles()] {
    var moved = List<(Int, Int)>()
    for pair in request.orders {
      for _ in 0..sim.one_of([1, 2]) { moved.insert(Sim.below(moved.size + 1), pair) }
    }

    expect Request { ..request, orders: moved }.answer() == request.answer()
  }
}

// The job file as the operator would have had to write it without a skip line. It has every order
// that the whole job puts between two of the inks that are left.
fn Request.text_with_only(self, left: [Size]) -> Text {
  whole = @job()
  var text = "stations: {@stations}\ndryers: {@dryers}\n"
  for ink in left {
    text.add("inks: ink{ink}\ncoats: {@coats_of(ink)} of ink{ink}\n")
    if @flashes[ink] { text.add("flash: ink{ink}\n") }
    for earlier in left {
      if model.follows(whole, ink, earlier) { text.add("order: ink{earlier} < ink{ink}\n") }
    }
  }

  text
}

fn expect_as_if_taken_out(request: Request, left: [Size], skipped: [Size]) {
  names = skipped.map(ink => "ink{ink}").join(", ")
  answer = answer_to("skip: {names}\n{request.job_text()}")
  if left.any(ink => model.follows(request.job(), ink, ink)) {
    expect_true_circle(request, answer)
    expect left.any(ink => answer.contains(": ink{ink} <"))
    return
  }

  by_hand = answer_to(request.text_with_only(left))
  if not skipped.is_empty() and by_hand.cut('\n') is (counts, some(rest)) {
    expect answer == "{counts}\nSkipped: {names}\n{rest}"
  } else {
    expect answer == by_hand
  }
}

test "skipping inks gives the answer for a file that never had them, but has the same order" (
  inks: [DrawnInk; 7],
  pairs: List<(u8, u8)>,
  room: Few,
  dryers: Few,
) {
  all = List.filled_by(inks.size, ink => Size(ink))
  printed = Sim.below(inks.size)
  left = all.filter(ink => ink == printed or Sim.below(2) == 0)
  orders = pairs.map(((a, b)) => (Int(a) % inks.size, Int(b) % inks.size))
  ranked = going_up_in_rank(inks, orders)
  among_skipped = orders.filter(((a, b)) => not left.has(a) and not left.has(b))
  for some_orders in [orders, ranked, ranked + orders.first_items(1), ranked + among_skipped] {
    request = Request {
      stations: left.size + room,
      dryers,
      flashes: inks.map(ink => ink.needs_flash),
      orders: some_orders,
      coats: inks.map(ink => CoatCount(ink.coats)),
    }

    expect_as_if_taken_out(request, left, all.filter(ink => not left.has(ink)))
  }
}

test "an empty skip line doesn't change the answer" (drawn: DrawnJob, coats: List<CoatCount>) {
  whole = Request { ..drawn.request(), coats }
  for request in [whole, whole.without_circles()] {
    expect answer_to(request.job_text() + "skip:") == request.answer()
  }
}
