// These tests run the real main on a simulated machine.
import server/scenarios { CommandResult, run_command, start_command, write_file }

with scenarios

const job_text = "stations: 3\ndryers: 1\ninks: white, red\nflash: white\norder: white < red\n"

const sheet = """
  2 revolutions, with 2 screens and 1 dryer

  Layout
    1  screen: white
    2  dryer
    3  screen: red

  Revolution 1 (other stations idle)
    1  print white
    2  flash

  Revolution 2 (other stations idle)
    3  print red

  """

fn with_tool(scene: fn()) {
  scenarios.run(main, autostart: false, files: [("shirt.job", job_text)], scene)
}

fn failure(exit_code: u8, message: Str) -> CommandResult {
  CommandResult { exit_code, stderr: "carousel: {message}\n" }
}

fn on_six_stations(lines: Str) -> Text { "stations: 6\ndryers: 1\n{lines}\n" }

fn expect_result(input: Str, expected: CommandResult) {
  with_tool(() => { expect run_command("", input: input) == expected })
}

fn expect_sheet(input: Str, stdout: Str) { expect_result(input, CommandResult { stdout }) }

fn expect_refusal(input: Str, reason: Str) {
  expect_result(input, failure(1, "the job can't fit: {reason}"))
}

// The press takes two lines, so the first of these is line 3.
fn expect_mistake(lines: Str, message: Str) {
  expect_result(on_six_stations(lines), failure(2, message))
}

test "the job comes from a file or standard input" {
  with_tool(() => {
    expect run_command("shirt.job") == CommandResult { stdout: sheet }
    expect run_command("", input: job_text) == CommandResult { stdout: sheet }
    expect run_command("-", input: job_text) == CommandResult { stdout: sheet }
  })
}

test "a job that can't fit exits with 1" {
  with_tool(() => {
    expect run_command("", input: job_text + "order: red < white")
      == failure(1, "the job can't fit: its ink order goes in a circle: white < red < white")
  })
}

test "a job file that's wrong or unreadable exits with 2" {
  with_tool(() => {
    expect run_command("", input: job_text + "flash: blue")
      == failure(2, "line 6: \"blue\" isn't on an \"inks:\" line")
    expect run_command("", input: "stations: 8") == failure(2, "there's no \"dryers:\" line")
    expect run_command("missing.job") == failure(2, "\"missing.job\": no such file or folder")

    write_file("latin1.job", concat(["inks: caf", [0xe9]]))
    expect run_command("latin1.job") == failure(2, "the job file isn't UTF-8 text")
  })
}

test "two lines that are run together are pointed out" {
  reason = "can't name an ink, since it has a colon: put each key on a line of its own"
  expect_mistake("inks: white, red flash: white", "line 3: \"red flash: white\" {reason}")
}

test "a note at the end of a line is pointed out" {
  reason = "can't name an ink, since it has a #: put a comment on a line of its own"
  expect_mistake("inks: white, red # top, wet on wet", "line 3: \"red # top\" {reason}")
  expect_mistake(
    "inks: white, red\nflash: white #note: 8 seconds",
    "line 4: \"white #note: 8 seconds\" {reason}",
  )
}

test "a wrapped line that starts with an ink such as #1 is pointed out" {
  advice = "keep a list on one line, or put a space after a comment's #"
  message = "line 5: a line can't start with # and a digit: {advice}"
  expect_mistake("inks: #1, #2\nflash:\n#1", message)
  expect_mistake("flash: #3\ninks: #1, #2\n  #3, mix 3:1", message)
}

test "one ink that's typed in two ways is pointed out" {
  expect_mistake(
    "inks: white, red\ninks: Red\nflash: red",
    `line 4: "Red" is listed twice, first as "red"`,
  )
  expect_mistake(
    "inks: caf\u{e9}, black, cafe\u{301}",
    "line 3: \"cafe\u{301}\" is listed twice, first as \"caf\u{e9}\"",
  )
  expect_mistake(
    "inks: white base, red, White  base",
    `line 3: "White  base" is listed twice, first as "white base"`,
  )
  expect_mistake("inks: white, red\nflash: White", `line 4: "White" isn't on an "inks:" line`)
}

test "invisible characters don't make an ink" {
  expect_mistake(
    "inks: white, white\u{200b}, red\nskip: white",
    "line 3: \"white\u{200b}\" is listed twice, first as \"white\"",
  )
  pasted = "Rose\u{ad}\u{301} \u{feff} base"
  expect_mistake(
    "inks: ros\u{e9} base, red\ninks: {pasted}",
    "line 4: \"{pasted}\" is listed twice, first as \"ros\u{e9} base\"",
  )
  expect_mistake("inks: white, \u{200b} \u{2060}, red", "line 3: an ink's name is missing")
}

test "names that only look like slips get their sheet" {
  lines = """
    # Note: #1 press
    inks: Blue #2, mix 3:1, rose, rosé
    flash: Blue #2
    order: Blue #2 < mix 3:1
    """
  expect_sheet(on_six_stations(lines), """
    1 revolution, with 4 screens and 1 dryer

    Layout
      1  screen: Blue #2
      2  dryer
      3  empty
      4  screen: mix 3:1
      5  screen: rose
      6  screen: rosé

    Revolution 1 (other stations idle)
      1  print Blue #2
      2  flash
      4  print mix 3:1
      5  print rose
      6  print rosé

    """)
}

test "white goes down twice from one screen" {
  input = """
    stations: 7
    dryers: 1
    coats: 2 of white base
    inks: white base, red, gold, navy, black
    flash: white base
    order: white base < red, gold, navy < black
    """
  expect_sheet(input, """
    2 revolutions, with 5 screens and 1 dryer

    Layout
      1  screen: white base
      2  dryer
      3  empty
      4  screen: red
      5  screen: gold
      6  screen: navy
      7  screen: black

    Revolution 1 (other stations idle)
      1  print white base (coat 1 of 2)
      2  flash

    Revolution 2 (other stations idle)
      1  print white base (coat 2 of 2)
      2  flash
      4  print red
      5  print gold
      6  print navy
      7  print black

    """)
}

test "two inks each get two coats" {
  input = """
    stations: 5
    dryers: 2
    inks: white, gold
    flash: white, gold
    coats: 2 of white, 2 of gold
    order: white < gold
    """
  expect_sheet(input, """
    3 revolutions, with 2 screens and 2 dryers

    Layout
      1  screen: white
      2  dryer
      3  empty
      4  screen: gold
      5  dryer

    Revolution 1 (other stations idle)
      1  print white (coat 1 of 2)
      2  flash

    Revolution 2 (other stations idle)
      1  print white (coat 2 of 2)
      2  flash
      4  print gold (coat 1 of 2)
      5  flash

    Revolution 3 (other stations idle)
      4  print gold (coat 2 of 2)
      5  flash

    """)
}

test "a last coat isn't flashed unless the job asks" {
  input = """
    stations: 3
    dryers: 1
    inks: white, black
    coats: 3 of white, 1 of black
    order: white < black
    """
  expect_sheet(input, """
    3 revolutions, with 2 screens and 1 dryer

    Layout
      1  screen: white
      2  dryer
      3  screen: black

    Revolution 1 (other stations idle)
      1  print white (coat 1 of 3)
      2  flash

    Revolution 2 (other stations idle)
      1  print white (coat 2 of 3)
      2  flash

    Revolution 3 (other stations idle)
      1  print white (coat 3 of 3)
      3  print black

    """)
}

test "an ink with one coat goes first if that saves a revolution" {
  input = """
    stations: 3
    dryers: 1
    inks: white, red
    flash: white
    coats: 2 of white
    """
  expect_sheet(input, """
    2 revolutions, with 2 screens and 1 dryer
    Reordered for fewer revolutions: red, white

    Layout
      1  screen: red
      2  screen: white
      3  dryer

    Revolution 1 (other stations idle)
      1  print red
      2  print white (coat 1 of 2)
      3  flash

    Revolution 2 (other stations idle)
      2  print white (coat 2 of 2)
      3  flash

    """)
}

test "a shirt goes right around to cool" {
  input = """
    stations: 2
    dryers: 1
    inks: white
    flash: white
    coats: 2 of white
    """
  expect_sheet(input, """
    3 revolutions, with 1 screen and 1 dryer

    Layout
      1  screen: white
      2  dryer

    Revolution 1 (other stations idle)
      1  print white (coat 1 of 2)
      2  flash

    Revolution 2 (all stations idle)

    Revolution 3 (other stations idle)
      1  print white (coat 2 of 2)
      2  flash

    """)
}

test "extra coats are refused without a dryer or a station for it" {
  expect_refusal(
    "stations: 6\ndryers: 0\ninks: white, red\ncoats: 2 of white\n",
    "there's no dryer to flash white",
  )
  short = "it needs 3 stations, for 2 screens and a dryer, and the press has 2"
  expect_refusal("stations: 2\ndryers: 1\ninks: white, red\ncoats: 2 of red\n", short)
}

test "a mistake on a coats line is pointed out" {
  expect_mistake(
    "inks: white, red\ncoats: 2 of white\ncoats: 2 of red, 3 of white",
    `line 5: "white" is given both 2 and 3 coats`,
  )
  expect_mistake(
    "inks: white, red\ncoats: white twice",
    `line 4: give coats as in "coats: 2 of white", with a number from 1 to 9`,
  )
}

test "the white base is skipped for light shirts" {
  input = """
    stations: 8
    dryers: 2
    inks: white base, red, gold, navy, black
    flash: white base, gold
    order: white base < red, gold, navy < black
    skip: white base
    """
  expect_sheet(input, """
    1 revolution, with 4 screens and 1 dryer
    Skipped: white base

    Layout
        1  screen: red
        2  screen: gold
        3  dryer
        4  empty
        5  screen: navy
        6  screen: black
      7-8  empty

    Revolution 1 (other stations idle)
        1  print red
        2  print gold
        3  flash
        5  print navy
        6  print black

    """)
}

test "skipped inks need no dryer or station, and are named once, as listed" {
  input = """
    skip: black
    stations: 3
    dryers: 0
    skip:
    inks: white base, red, gold, navy, black
    coats: 2 of white base
    flash: white base
    order: white base < red, gold, navy < black
    skip: white base, black
    """
  expect_sheet(input, """
    1 revolution, with 3 screens and 0 dryers
    Skipped: white base, black

    Layout
      1  screen: red
      2  screen: gold
      3  screen: navy

    Revolution 1 (other stations idle)
      1  print red
      2  print gold
      3  print navy

    """)
}

test "the inks that aren't skipped keep their coats and flashes" {
  input = """
    stations: 4
    dryers: 1
    inks: white, glitter, red
    coats: 2 of white, 3 of glitter
    flash: white, glitter
    order: white < glitter, red
    skip: glitter
    """
  expect_sheet(input, """
    2 revolutions, with 2 screens and 1 dryer
    Skipped: glitter

    Layout
      1  screen: white
      2  dryer
      3  empty
      4  screen: red

    Revolution 1 (other stations idle)
      1  print white (coat 1 of 2)
      2  flash

    Revolution 2 (other stations idle)
      1  print white (coat 2 of 2)
      2  flash
      4  print red

    """)
}

test "a refusal for no dryer or too few stations leaves out the skipped inks" {
  inks = "inks: white base, red, gold, navy, black\nskip: white base"
  expect_refusal(
    "stations: 8\ndryers: 0\n{inks}\nflash: white base, gold\n",
    "there's no dryer to flash gold",
  )
  expect_refusal(
    "stations: 3\ndryers: 1\n{inks}\nflash: white base\n",
    "it needs 4 stations, for 4 screens, and the press has 3",
  )
}

test "a mistake in a job with skip lines is pointed out" {
  expect_mistake("inks: white, red\nskip: White", `line 4: "White" isn't on an "inks:" line`)
  expect_mistake(
    "inks: white, red\nskip: red\nskip: white",
    "every ink is skipped, so there's nothing to print",
  )
  expect_mistake(
    "inks: white, red\nskip: white\ncoats: 2 of white, 3 of white",
    `line 5: "white" is given both 2 and 3 coats`,
  )
}

test "white still goes under black when the ink between them is skipped" {
  order = each("order: white < red < black", "order: red < black\norder: white < red")
  with_tool(() => {
    input = on_six_stations("inks: black, red, white\n{order}\nskip: red")
    planned = run_command("", input: input)
    expect planned.stdout.ends_with("  1  print white\n    2  print black\n")
  })
}

test "the sheet says that the base was moved on top" {
  expect_sheet(on_six_stations("inks: white base, red, gold, navy, black\nflash: white base"), """
    1 revolution, with 5 screens and 1 dryer
    Reordered for fewer revolutions: red, gold, navy, black, white base

    Layout
      1  screen: red
      2  screen: gold
      3  screen: navy
      4  screen: black
      5  screen: white base
      6  dryer

    Revolution 1 (other stations idle)
      1  print red
      2  print gold
      3  print navy
      4  print black
      5  print white base
      6  flash

    """)
}

test "the new order comes under the skipped inks, and leaves them out" {
  input = "stations: 3\ndryers: 1\ninks: white base, gold, red\nflash: white base\nskip: gold\n"
  expect_sheet(input, """
    1 revolution, with 2 screens and 1 dryer
    Skipped: gold
    Reordered for fewer revolutions: red, white base

    Layout
      1  screen: red
      2  screen: white base
      3  dryer

    Revolution 1 (other stations idle)
      1  print red
      2  print white base
      3  flash

    """)
}

test "an ink that's pulled ahead through a skipped one is in its usual order" {
  lines = """
    # 1 press
    inks: ma\u{ad}roon, gold, #1
    #flash: gold
    flash: #1
    order: #1 < gold < ma\u{ad}roon
    skip: gold
    """
  expect_sheet(on_six_stations(lines), """
    1 revolution, with 2 screens and 1 dryer
    Skipped: gold

    Layout
        1  screen: #1
        2  dryer
        3  empty
        4  screen: ma\u{ad}roon
      5-6  empty

    Revolution 1 (other stations idle)
        1  print #1
        2  flash
        4  print ma\u{ad}roon

    """)
}

test "a control character in the job file doesn't reach the terminal" {
  with_tool(() => {
    refused = run_command("", input: job_text + "inks: \u{1b}[2J")
    expect refused.exit_code == 2 and not refused.stderr.contains("\u{1b}")
  })
}

test "the help shows the job format" {
  with_tool(() => {
    expect run_command("--help").stdout.contains("order: white < red")
  })
}

test "a reader that goes away ends the tool with 141" {
  with_tool(() => {
    process = start_command("shirt.job")
    process.close_output()
    expect process.wait_for_exit(1m) == 141
  })
}

test "README.md's tiger gets its sheet, from a file in another folder" {
  job = """
    # A tiger on dark shirts.
    stations: 8
    dryers: 2
    inks: white base, red, gold, navy, black
    flash: white base, gold
    order: white base < red, gold, navy < black

    """
  stdout = """
    2 revolutions, with 5 screens and 1 dryer

    Layout
      1  screen: white base
      2  dryer
      3  empty
      4  screen: red
      5  screen: gold
      6  screen: navy
      7  screen: black
      8  empty

    Revolution 1 (other stations idle)
      1  print white base
      2  flash
      4  print red
      5  print gold

    Revolution 2 (other stations idle)
      2  flash
      6  print navy
      7  print black

    """
  with_tool(() => {
    write_file("jobs/tiger.job", job)
    expect run_command("jobs/tiger.job") == CommandResult { stdout }
  })
}

test "standard input may have a byte-order mark and Windows line endings" {
  input = "\u{feff}stations: 3\r\ndryers: 1\r\n"
    + "inks: white, red\r\nflash: white, red\r\norder: white < red\r\n"
  stdout = """
    2 revolutions, with 2 screens and 1 dryer

    Layout
      1  screen: white
      2  screen: red
      3  dryer

    Revolution 1 (other stations idle)
      1  print white
      3  flash

    Revolution 2 (other stations idle)
      2  print red
      3  flash

    """
  with_tool(() => {
    expect run_command("-", input: input) == CommandResult { stdout }
  })
}

test "on a full press, the ink with the fewest coats is moved to the start" {
  input = """
    stations: 4
    dryers: 1
    inks: gold, red, white
    coats: 3 of gold, 2 of white
    flash: white
    """
  expect_sheet(input, """
    4 revolutions, with 3 screens and 1 dryer
    Reordered for fewer revolutions: red, gold, white

    Layout
      1  screen: red
      2  screen: gold
      3  screen: white
      4  dryer

    Revolution 1 (other stations idle)
      1  print red
      2  print gold (coat 1 of 3)
      4  flash

    Revolution 2 (other stations idle)
      2  print gold (coat 2 of 3)
      4  flash

    Revolution 3 (other stations idle)
      2  print gold (coat 3 of 3)
      3  print white (coat 1 of 2)
      4  flash

    Revolution 4 (other stations idle)
      3  print white (coat 2 of 2)
      4  flash

    """)
}

test "an order holds through a circle of skipped inks" {
  input = """
    stations: 3
    dryers: 0
    inks: black, gold, red, white
    order: white < red < gold
    order: gold < red, black
    skip: red, gold
    """
  expect_sheet(input, """
    1 revolution, with 2 screens and 0 dryers
    Skipped: gold, red

    Layout
      1  screen: white
      2  screen: black
      3  empty

    Revolution 1 (other stations idle)
      1  print white
      2  print black

    """)
}

test "a circle is the first reason that's given, and names its skipped ink" {
  input = """
    stations: 1
    dryers: 0
    inks: white, red, black
    flash: white
    order: white < red < black
    order: black < white
    skip: red
    """
  reason = "its ink order goes in a circle: white < red < black < white"
  expect_refusal(input, reason)
}

test "a line that's hidden behind a lone CR is pointed out" {
  expect_mistake(
    "inks: white, red\n# Dark shirts.\rflash: white",
    "line 4: there's a line break inside this line: end each line with LF or CR LF",
  )
}

test "a second stations line is pointed out, even if it agrees with the first" {
  expect_mistake("inks: white, red\nstations: 6", `line 4: there's already a "stations:" line`)
}
