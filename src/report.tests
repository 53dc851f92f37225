import ./job_file
import ./planner

fn report_on(job: Job) -> Text {
  run = Run(job)
  found = planner.best_plan(run.job()) catch refusal { return explanation(run, refusal) }
  setup_sheet(run, found)
}

fn report_for(text: Str) -> Text { report_on(job_file.parse(text)) }

test "the sheet has the layout, and then the work of each revolution" {
  expect report_for("stations: 10\ndryers: 1\ninks: white, red, gold\nflash: white, red") == """
    2 revolutions, with 3 screens and 1 dryer

    Layout
         1  screen: white
         2  dryer
         3  empty
         4  screen: red
         5  screen: gold
      6-10  empty

    Revolution 1 (other stations idle)
         1  print white
         2  flash
         4  print red

    Revolution 2 (other stations idle)
         2  flash
         5  print gold

    """
}

test "a refusal says what's short" {
  expect report_for("stations: 2\ndryers: 1\ninks: a, b, c")
    == "it needs 3 stations, for 3 screens, and the press has 2"
  expect report_for("stations: 3\ndryers: 1\ninks: a, b, c\nflash: b")
    == "it needs 4 stations, for 3 screens and a dryer, and the press has 3"
  expect report_for("stations: 8\ndryers: 0\ninks: a, b, c\nflash: a, c")
    == "there's no dryer to flash a, c"
}

test "a circle is shown as the job file would write it" {
  press = "stations: 8\ndryers: 0\ninks: a, b, c, d\n"
  expect report_for(press + "order: b < c < d\norder: d < b < a")
    == "its ink order goes in a circle: b < c < d < b"
  expect report_for(press + "order: c < c") == "its ink order goes in a circle: c < c"
}

test "the sheet numbers an ink's coats, and shows a revolution in which nothing works" {
  job = Job { stations: 2, dryers: 1, inks: [Ink { name: "white", coats: 2 }] }
  expect report_on(job) == """
    3 revolutions, with 1 screen and 1 dryer

    Layout
      1  screen: white
      2  dryer

    Revolution 1 (other stations idle)
      1  print white (coat 1 of 2)
      2  flash

    Revolution 2 (all stations idle)

    Revolution 3 (other stations idle)
      1  print white (coat 2 of 2)

    """
}

test "the sheet names the skipped inks in its second line, and nowhere else" {
  inks: List<Ink> = [
    Ink { name: "white", coats: 2, needs_flash: true, is_skipped: true },
    Ink { name: "red", after: [0] },
    Ink { name: "gold", is_skipped: true },
  ]
  expect report_on(Job { stations: 1, dryers: 0, inks }) == """
    1 revolution, with 1 screen and 0 dryers
    Skipped: white, gold

    Layout
      1  screen: red

    Revolution 1 (other stations idle)
      1  print red

    """
}

test "a circle is shown with the fewest skipped inks that it has to pass through" {
  press = "stations: 8\ndryers: 0\ninks: s, t, a, u, b\nskip: s, t, u\n"
  circle = "its ink order goes in a circle:"
  expect report_for(press + "order: a < t < s < b < u < a") == "{circle} a < t < s < b < u < a"
  expect report_for(press + "order: s < b < s") == "{circle} b < s < b"
  expect report_for(press + "order: a < s < b < a < b") == "{circle} a < b < a"
  expect report_for(press + "order: a < s < t < a < u < a") == "{circle} a < u < a"
  expect report_for(press + "order: a < {each("t, u", "u, t")} < a") == "{circle} a < t < a"
}

test "a circle of skipped inks doesn't stop the run, and isn't given as a reason" {
  press = "stations: 8\ndryers: 0\ninks: s, t, a, b\nskip: s, t\n"
  expect report_for(press + "order: b < s < t < s < a") == report_for(press + "order: b < a")
  expect report_for(press + "order: s < t < s\norder: a < b < a")
    == "its ink order goes in a circle: a < b < a"
}
