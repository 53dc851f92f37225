import ./helpers { answer_to }

test "the sheet has the layout, and then the work of each revolution" {
  expect answer_to("stations: 10\ndryers: 1\ninks: white, red, gold\nflash: white, red") == """
    2 revolutions, with 3 screens and 1 dryer

    Layout
         1  screen: white
         2  dryer
         3  empty
         4  screen: red
         5  screen: gold
      6-10  empty

    Revolution 1 (other stations idle)
         1  print white
         2  flash
         4  print red

    Revolution 2 (other stations idle)
         2  flash
         5  print gold

    """
}

test "a refusal says what's short" {
  expect answer_to("stations: 2\ndryers: 1\ninks: a, b, c")
    == "it needs 3 stations, for 3 screens, and the press has 2"
  expect answer_to("stations: 3\ndryers: 1\ninks: a, b, c\nflash: b")
    == "it needs 4 stations, for 3 screens and a dryer, and the press has 3"
  expect answer_to("stations: 8\ndryers: 0\ninks: a, b, c\nflash: a, c")
    == "there's no dryer to flash a, c"
}

test "a circle is shown as the job file would write it" {
  press = "stations: 8\ndryers: 0\ninks: a, b, c, d\n"
  expect answer_to(press + "order: b < c < d\norder: d < b < a")
    == "its ink order goes in a circle: b < c < d < b"
  expect answer_to(press + "order: c < c") == "its ink order goes in a circle: c < c"
}

test "the sheet numbers an ink's coats, and shows a revolution in which nothing works" {
  expect answer_to("stations: 2\ndryers: 1\ninks: white\ncoats: 2 of white") == """
    3 revolutions, with 1 screen and 1 dryer

    Layout
      1  screen: white
      2  dryer

    Revolution 1 (other stations idle)
      1  print white (coat 1 of 2)
      2  flash

    Revolution 2 (all stations idle)

    Revolution 3 (other stations idle)
      1  print white (coat 2 of 2)

    """
}

test "the sheet names the skipped inks in its second line, and nowhere else" {
  job_text = """
    stations: 1
    dryers: 0
    inks: white, red, gold
    coats: 2 of white
    flash: white
    order: white < red
    skip: white, gold
    """
  expect answer_to(job_text) == """
    1 revolution, with 1 screen and 0 dryers
    Skipped: white, gold

    Layout
      1  screen: red

    Revolution 1 (other stations idle)
      1  print red

    """
}

test "a circle is shown with the fewest skipped inks that it has to pass through" {
  press = "stations: 8\ndryers: 0\ninks: s, t, a, u, b\nskip: s, t, u\n"
  circle = "its ink order goes in a circle:"
  expect answer_to(press + "order: a < t < s < b < u < a") == "{circle} a < t < s < b < u < a"
  expect answer_to(press + "order: s < b < s") == "{circle} b < s < b"
  expect answer_to(press + "order: a < s < b < a < b") == "{circle} a < b < a"
  expect answer_to(press + "order: a < s < t < a < u < a") == "{circle} a < u < a"
  expect answer_to(press + "order: a < {each("t, u", "u, t")} < a") == "{circle} a < t < a"
}

test "a circle of skipped inks doesn't stop the run, and isn't given as a reason" {
  press = "stations: 8\ndryers: 0\ninks: s, t, a, b\nskip: s, t\n"
  expect answer_to(press + "order: b < s < t < s < a") == answer_to(press + "order: b < a")
  expect answer_to(press + "order: s < t < s\norder: a < b < a")
    == "its ink order goes in a circle: a < b < a"
}
