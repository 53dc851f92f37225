// Follows a printed sheet as an operator would, one stop at a time. It shares no code with the
// planner's own check.
import ./job_file
import ./planner
import ./report

// The job as the test wrote it. An ink's name is "ink" and its index.
type Request { stations: Int, dryers: Int, flashes: List<Bool>, rules: List<(Int, Int)> }

fn Request.job_text(self) -> Text {
  var text = "stations: {@stations}\ndryers: {@dryers}\n"
  for ink, needs_flash in @flashes {
    text.add("inks: ink{ink}\n")
    if needs_flash { text.add("flash: ink{ink}\n") }
  }

  for (earlier, later) in @rules { text.add("order: ink{earlier} < ink{later}\n") }
  text
}

fn number(text: Str) -> Int { text.to_int() else panic("the sheet has a number here") }

// What a section says of each station, with "" for one that it doesn't list.
fn read_section(section: Str, stations: Int) -> List<Text> {
  var ring = List.filled(stations, Text.new())
  for line in section.lines()[1..] {
    (range, some(text)) = line.trim().cut(' ') else panic("a row has two columns")
    (first, last) = range.cut('-')
    for station in number(first)..=number(last else first) {
      if not ring[station - 1].is_empty() { panic("a station is listed twice") }
      ring[station - 1] = text.trim()
    }
  }

  ring
}

fn expect_sheet_works(request: Request, sheet: Str) {
  sections = sheet.split_text("\n\n").list()
  ring = read_section(sections[1], request.stations)
  expect not ring.has("") and ring.count(held => held == "dryer") <= request.dryers
  expect sections[0].starts_with("{sections.size - 2} revolution")

  var printed = List<Int>(), awaits_flash = false, is_hot = false
  for section in sections[2..] {
    for station, work in read_section(section, request.stations) {
      if work == "flash" {
        expect ring[station] == "dryer"
        awaits_flash = false
      } else if work != "" {
        ink = number(work.trim_prefix("print ink"))
        expect ring[station] == "screen: ink{ink}" and not is_hot and not awaits_flash
        expect request.rules.all(((earlier, later)) => later != ink or printed.has(earlier))
        printed.push(ink)
        awaits_flash = request.flashes[ink]
      }

      is_hot = work == "flash"
    }
  }

  expect not awaits_flash and printed.sorted() == List.filled_by(request.flashes.size, ink => ink)
}

type Positive = Int where 1 <= it <= 8

// A rule always goes from a lower rank to a higher one, so every job fits.
test "a shirt that follows the sheet is printed as the job file asks" (
  inks: List<(Bool, u8)>,
  pairs: List<(u8, u8)>,
  free_stations: Positive,
  dryers: Positive,
) {
  if inks.is_empty() { return }
  rules = pairs
    .map(((a, b)) => (Int(a) % inks.size, Int(b) % inks.size))
    .filter(((a, b)) => inks[a].1 < inks[b].1)
  request = Request {
    stations: inks.size + free_stations,
    dryers,
    flashes: inks.map(ink => ink.0),
    rules,
  }

  job = job_file.parse(request.job_text())
  expect_sheet_works(request, report.setup_sheet(job, planner.best_plan(job)))
}
