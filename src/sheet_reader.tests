// Reads what's printed as an operator would, and follows a sheet one stop at a time. It shares no
// code with the planner's own check.
import ./job { CoatCount }
import ./model
import ./requests { Request }

pub fn counted(count: Int, noun: Str) -> Text {
  if count == 1 { "1 {noun}" } else { "{count} {noun}s" }
}

fn number(text: Str) -> Int { text.to_int() else panic("the sheet has a number here") }

// What a section says of each station, with "" for one that it doesn't list.
fn read_section(section: Str, stations: Int) -> List<Text> {
  var ring = List.filled(stations, Text.new())
  for line in section.lines()[1..] {
    (range, some(text)) = line.trim().cut(' ') else panic("a row has two columns")
    (first, last) = range.cut('-')
    for station in number(first)..=number(last else first) {
      if not ring[station - 1].is_empty() { panic("a station is usual twice") }
      ring[station - 1] = text.trim()
    }
  }

  ring
}

pub fn printed_inks(sheet: Str) -> List<Size> {
  prints = sheet.lines().filter_map(line => line.cut_text("print ink").1)
  var inks = prints.map(print => Size(number(print.cut(' ').0)))
  inks.dedup()
  inks
}

// Each dryer works, and an empty station is either a cooling gap or at the end of the ring.
fn expect_no_spare_station(ring: [Text], revolutions: [List<Text>]) {
  for at, held in ring {
    if held == "dryer" { expect revolutions.any(work => work[at] == "flash") }
    if held == "empty" and ring[at..].any(later => later != "empty") {
      expect at > 0
      expect revolutions.any(work => work[at - 1] == "flash" and work[at + 1].starts_with("print"))
    }
  }
}

pub fn expect_sheet_works(request: Request, sheet: Str) {
  sections = sheet.split_text("\n\n").list()
  ring = read_section(sections[1], request.stations)
  expect not ring.has("") and ring.count(held => held == "dryer") <= request.dryers

  screens = counted(ring.count(held => held.starts_with("screen: ")), "screen")
  dryers = counted(ring.count(held => held == "dryer"), "dryer")
  var heading = "{counted(sections.size - 2, "revolution")}, with {screens} and {dryers}"
  order = printed_inks(sheet)
  if order != model.usual_order(request.job()) {
    heading.add("\nReordered for fewer revolutions: {order.map(ink => "ink{ink}").join(", ")}")
  }

  expect sections[0] == heading
  for index, section in sections[2..] {
    idle = if section.lines().size == 1 { "all" } else { "other" }
    expect section.lines()[0] == "Revolution {index + 1} ({idle} stations idle)"
  }

  expect_no_spare_station(ring, sections[2..].map(section => read_section(section, ring.size)))

  // `printed` has an ink once for each of its coats.
  var printed = List<Int>(), awaits_flash = false, is_hot = false
  for section in sections[2..] {
    for station, work in read_section(section, request.stations) {
      expect (work == "flash") == (awaits_flash and ring[station] == "dryer")
      if work == "flash" {
        awaits_flash = false
      } else if work != "" {
        ink = number(work.trim_prefix("print ink").cut(' ').0)
        (coat, coats) = (printed.count(other => other == ink) + 1, request.coats_of(ink))
        expect work == "print ink{ink}" + if coats > 1 { " (coat {coat} of {coats})" } else { "" }
        expect coat == 1 or printed.last() == ink
        expect ring[station] == "screen: ink{ink}" and not is_hot and not awaits_flash
        expect request.orders.all(((earlier, later)) => later != ink or printed.has(earlier))
        printed.push(ink)
        awaits_flash = coat < coats or request.flashes[ink]
      }

      is_hot = work == "flash"
    }
  }

  wanted = List.filled_by(request.flashes.size, ink => List.filled(request.coats_of(ink), ink))
  expect not awaits_flash and printed.sorted() == wanted.flat_map(coats => coats)
}

pub fn expect_true_circle(request: Request, reason: Str) {
  circle = reason.strip_prefix("its ink order goes in a circle: ") else panic("it's not a circle")
  inks = circle.split('<').map(name => number(name.trim().trim_prefix("ink")))
  expect inks.size >= 2 and inks.first() == inks.last() and Set.of(inks).size == inks.size - 1
  for at in 1..inks.size { expect request.orders.has((inks[at - 1], inks[at])) }
}

type Positive = Int where 1 <= it <= 8

data RankedInk { needs_flash: Bool, rank: u8 }

// An order always goes from a lower rank to a higher one, so every job fits.
test "a shirt that follows the sheet is printed as the job file asks" (
  inks: List<RankedInk>,
  pairs: List<(u8, u8)>,
  free_stations: Positive,
  dryers: Positive,
  coats: List<CoatCount>,
) {
  if inks.is_empty() { return }
  orders = pairs
    .map(((a, b)) => (Int(a) % inks.size, Int(b) % inks.size))
    .filter(((a, b)) => inks[a].rank < inks[b].rank)
  request = Request {
    stations: inks.size + free_stations,
    dryers,
    flashes: inks.map(ink => ink.needs_flash),
    orders,
  }

  coated = Request { ..request, coats }
  for variant in [request, coated, Request { ..coated, stations: inks.size + 1 }] {
    expect_sheet_works(variant, variant.answer())
  }
}
