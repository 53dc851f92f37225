// The sheets that the command prints: for odd names, then coats, skipped inks and a new order.
import server/scenarios { run_command }
import ./main { expect_sheet, on_six_stations, with_tool }

with scenarios

test "names that only look like slips get their sheet" {
  lines = """
    # Note: #1 press
    inks: Blue #2, mix 3:1, rose, rosé
    flash: Blue #2
    order: Blue #2 < mix 3:1
    """
  expect_sheet(on_six_stations(lines), """
    1 revolution, with 4 screens and 1 dryer

    Layout
      1  screen: Blue #2
      2  dryer
      3  empty
      4  screen: mix 3:1
      5  screen: rose
      6  screen: rosé

    Revolution 1 (other stations idle)
      1  print Blue #2
      2  flash
      4  print mix 3:1
      5  print rose
      6  print rosé

    """)
}

test "white goes down twice from one screen" {
  input = """
    stations: 7
    dryers: 1
    coats: 2 of white base
    inks: white base, red, gold, navy, black
    flash: white base
    order: white base < red, gold, navy < black
    """
  expect_sheet(input, """
    2 revolutions, with 5 screens and 1 dryer

    Layout
      1  screen: white base
      2  dryer
      3  empty
      4  screen: red
      5  screen: gold
      6  screen: navy
      7  screen: black

    Revolution 1 (other stations idle)
      1  print white base (coat 1 of 2)
      2  flash

    Revolution 2 (other stations idle)
      1  print white base (coat 2 of 2)
      2  flash
      4  print red
      5  print gold
      6  print navy
      7  print black

    """)
}

test "two inks each get two coats" {
  input = """
    stations: 5
    dryers: 2
    inks: white, gold
    flash: white, gold
    coats: 2 of white, 2 of gold
    order: white < gold
    """
  expect_sheet(input, """
    3 revolutions, with 2 screens and 2 dryers

    Layout
      1  screen: white
      2  dryer
      3  empty
      4  screen: gold
      5  dryer

    Revolution 1 (other stations idle)
      1  print white (coat 1 of 2)
      2  flash

    Revolution 2 (other stations idle)
      1  print white (coat 2 of 2)
      2  flash
      4  print gold (coat 1 of 2)
      5  flash

    Revolution 3 (other stations idle)
      4  print gold (coat 2 of 2)
      5  flash

    """)
}

test "a last coat isn't flashed unless the job asks" {
  input = """
    stations: 3
    dryers: 1
    inks: white, black
    coats: 3 of white, 1 of black
    order: white < black
    """
  expect_sheet(input, """
    3 revolutions, with 2 screens and 1 dryer

    Layout
      1  screen: white
      2  dryer
      3  screen: black

    Revolution 1 (other stations idle)
      1  print white (coat 1 of 3)
      2  flash

    Revolution 2 (other stations idle)
      1  print white (coat 2 of 3)
      2  flash

    Revolution 3 (other stations idle)
      1  print white (coat 3 of 3)
      3  print black

    """)
}

test "a shirt goes right around to cool" {
  input = """
    stations: 2
    dryers: 1
    inks: white
    flash: white
    coats: 2 of white
    """
  expect_sheet(input, """
    3 revolutions, with 1 screen and 1 dryer

    Layout
      1  screen: white
      2  dryer

    Revolution 1 (other stations idle)
      1  print white (coat 1 of 2)
      2  flash

    Revolution 2 (all stations idle)

    Revolution 3 (other stations idle)
      1  print white (coat 2 of 2)
      2  flash

    """)
}

test "the white base is skipped for light shirts" {
  input = """
    stations: 8
    dryers: 2
    inks: white base, red, gold, navy, black
    flash: white base, gold
    order: white base < red, gold, navy < black
    skip: white base
    """
  expect_sheet(input, """
    1 revolution, with 4 screens and 1 dryer
    Skipped: white base

    Layout
        1  screen: red
        2  screen: gold
        3  dryer
        4  empty
        5  screen: navy
        6  screen: black
      7-8  empty

    Revolution 1 (other stations idle)
        1  print red
        2  print gold
        3  flash
        5  print navy
        6  print black

    """)
}

test "skipped inks need no dryer or station, and are named once, as listed" {
  input = """
    skip: black
    stations: 3
    dryers: 0
    skip:
    inks: white base, red, gold, navy, black
    coats: 2 of white base
    flash: white base
    order: white base < red, gold, navy < black
    skip: white base, black
    """
  expect_sheet(input, """
    1 revolution, with 3 screens and 0 dryers
    Skipped: white base, black

    Layout
      1  screen: red
      2  screen: gold
      3  screen: navy

    Revolution 1 (other stations idle)
      1  print red
      2  print gold
      3  print navy

    """)
}

test "the inks that aren't skipped keep their coats and flashes" {
  input = """
    stations: 4
    dryers: 1
    inks: white, glitter, red
    coats: 2 of white, 3 of glitter
    flash: white, glitter
    order: white < glitter, red
    skip: glitter
    """
  expect_sheet(input, """
    2 revolutions, with 2 screens and 1 dryer
    Skipped: glitter

    Layout
      1  screen: white
      2  dryer
      3  empty
      4  screen: red

    Revolution 1 (other stations idle)
      1  print white (coat 1 of 2)
      2  flash

    Revolution 2 (other stations idle)
      1  print white (coat 2 of 2)
      2  flash
      4  print red

    """)
}

test "white still goes under black when the ink between them is skipped" {
  order = each("order: white < red < black", "order: red < black\norder: white < red")
  with_tool(() => {
    input = on_six_stations("inks: black, red, white\n{order}\nskip: red")
    planned = run_command("", input: input)
    expect planned.stdout.ends_with("  1  print white\n    2  print black\n")
  })
}

test "an order holds through a circle of skipped inks" {
  input = """
    stations: 3
    dryers: 0
    inks: black, gold, red, white
    order: white < red < gold
    order: gold < red, black
    skip: red, gold
    """
  expect_sheet(input, """
    1 revolution, with 2 screens and 0 dryers
    Skipped: gold, red

    Layout
      1  screen: white
      2  screen: black
      3  empty

    Revolution 1 (other stations idle)
      1  print white
      2  print black

    """)
}

test "an ink with one coat goes first if that saves a revolution" {
  input = """
    stations: 3
    dryers: 1
    inks: white, red
    flash: white
    coats: 2 of white
    """
  expect_sheet(input, """
    2 revolutions, with 2 screens and 1 dryer
    Reordered for fewer revolutions: red, white

    Layout
      1  screen: red
      2  screen: white
      3  dryer

    Revolution 1 (other stations idle)
      1  print red
      2  print white (coat 1 of 2)
      3  flash

    Revolution 2 (other stations idle)
      2  print white (coat 2 of 2)
      3  flash

    """)
}

test "the sheet says that the base was moved on top" {
  expect_sheet(on_six_stations("inks: white base, red, gold, navy, black\nflash: white base"), """
    1 revolution, with 5 screens and 1 dryer
    Reordered for fewer revolutions: red, gold, navy, black, white base

    Layout
      1  screen: red
      2  screen: gold
      3  screen: navy
      4  screen: black
      5  screen: white base
      6  dryer

    Revolution 1 (other stations idle)
      1  print red
      2  print gold
      3  print navy
      4  print black
      5  print white base
      6  flash

    """)
}

test "the new order comes under the skipped inks, and leaves them out" {
  input = "stations: 3\ndryers: 1\ninks: white base, gold, red\nflash: white base\nskip: gold\n"
  expect_sheet(input, """
    1 revolution, with 2 screens and 1 dryer
    Skipped: gold
    Reordered for fewer revolutions: red, white base

    Layout
      1  screen: red
      2  screen: white base
      3  dryer

    Revolution 1 (other stations idle)
      1  print red
      2  print white base
      3  flash

    """)
}

test "an ink that's pulled ahead through a skipped one is in its usual order" {
  lines = """
    # 1 press
    inks: ma\u{ad}roon, gold, #1
    #flash: gold
    flash: #1
    order: #1 < gold < ma\u{ad}roon
    skip: gold
    """
  expect_sheet(on_six_stations(lines), """
    1 revolution, with 2 screens and 1 dryer
    Skipped: gold

    Layout
        1  screen: #1
        2  dryer
        3  empty
        4  screen: ma\u{ad}roon
      5-6  empty

    Revolution 1 (other stations idle)
        1  print #1
        2  flash
        4  print ma\u{ad}roon

    """)
}

test "on a full press, the ink with the fewest coats is moved to the start" {
  input = """
    stations: 4
    dryers: 1
    inks: gold, red, white
    coats: 3 of gold, 2 of white
    flash: white
    """
  expect_sheet(input, """
    4 revolutions, with 3 screens and 1 dryer
    Reordered for fewer revolutions: red, gold, white

    Layout
      1  screen: red
      2  screen: gold
      3  screen: white
      4  dryer

    Revolution 1 (other stations idle)
      1  print red
      2  print gold (coat 1 of 3)
      4  flash

    Revolution 2 (other stations idle)
      2  print gold (coat 2 of 3)
      4  flash

    Revolution 3 (other stations idle)
      2  print gold (coat 3 of 3)
      3  print white (coat 1 of 2)
      4  flash

    Revolution 4 (other stations idle)
      3  print white (coat 2 of 2)
      4  flash

    """)
}
