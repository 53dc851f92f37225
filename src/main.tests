// These tests run the real main on a simulated machine, and try its arguments, streams and exit
// codes. main_sheets.tests and main_errors.tests use the same helpers for what it says about a job.
import server/scenarios { CommandResult, run_command, start_command, write_file }

with scenarios

const job_text = "stations: 3\ndryers: 1\ninks: white, red\nflash: white\norder: white < red\n"

const sheet = """
  2 revolutions, with 2 screens and 1 dryer

  Layout
    1  screen: white
    2  dryer
    3  screen: red

  Revolution 1 (other stations idle)
    1  print white
    2  flash

  Revolution 2 (other stations idle)
    3  print red

  """

pub fn with_tool(scene: fn()) {
  scenarios.run(main, autostart: false, files: [("shirt.job", job_text)], scene)
}

fn failure(exit_code: u8, message: Str) -> CommandResult {
  CommandResult { exit_code, stderr: "carousel: {message}\n" }
}

pub fn on_six_stations(lines: Str) -> Text { "stations: 6\ndryers: 1\n{lines}\n" }

fn expect_result(input: Str, expected: CommandResult) {
  with_tool(() => { expect run_command("", input: input) == expected })
}

pub fn expect_sheet(input: Str, stdout: Str) { expect_result(input, CommandResult { stdout }) }

pub fn expect_refusal(input: Str, reason: Str) {
  expect_result(input, failure(1, "the job can't fit: {reason}"))
}

// The press takes two lines, so the first of these is line 3.
pub fn expect_mistake(lines: Str, message: Str) {
  expect_result(on_six_stations(lines), failure(2, message))
}

test "the job comes from a file or standard input" {
  with_tool(() => {
    expect run_command("shirt.job") == CommandResult { stdout: sheet }
    expect run_command("", input: job_text) == CommandResult { stdout: sheet }
    expect run_command("-", input: job_text) == CommandResult { stdout: sheet }
  })
}

test "README.md's tiger gets its sheet, from a file in another folder" {
  job = """
    # A tiger on dark shirts.
    stations: 8
    dryers: 2
    inks: white base, red, gold, navy, black
    flash: white base, gold
    order: white base < red, gold, navy < black

    """
  stdout = """
    2 revolutions, with 5 screens and 1 dryer

    Layout
      1  screen: white base
      2  dryer
      3  empty
      4  screen: red
      5  screen: gold
      6  screen: navy
      7  screen: black
      8  empty

    Revolution 1 (other stations idle)
      1  print white base
      2  flash
      4  print red
      5  print gold

    Revolution 2 (other stations idle)
      2  flash
      6  print navy
      7  print black

    """
  with_tool(() => {
    write_file("jobs/tiger.job", job)
    expect run_command("jobs/tiger.job") == CommandResult { stdout }
  })
}

test "standard input may have a byte-order mark and Windows line endings" {
  input = "\u{feff}stations: 3\r\ndryers: 1\r\n"
    + "inks: white, red\r\nflash: white, red\r\norder: white < red\r\n"
  stdout = """
    2 revolutions, with 2 screens and 1 dryer

    Layout
      1  screen: white
      2  screen: red
      3  dryer

    Revolution 1 (other stations idle)
      1  print white
      3  flash

    Revolution 2 (other stations idle)
      2  print red
      3  flash

    """
  with_tool(() => {
    expect run_command("-", input: input) == CommandResult { stdout }
  })
}

test "a job that can't fit exits with 1" {
  with_tool(() => {
    expect run_command("", input: job_text + "order: red < white")
      == failure(1, "the job can't fit: its ink order goes in a circle: white < red < white")
  })
}

test "a job file that's wrong or unreadable exits with 2" {
  with_tool(() => {
    expect run_command("", input: job_text + "flash: blue")
      == failure(2, "line 6: \"blue\" isn't on an \"inks:\" line")
    expect run_command("", input: "stations: 8") == failure(2, "there's no \"dryers:\" line")
    expect run_command("missing.job") == failure(2, "\"missing.job\": no such file or folder")

    write_file("latin1.job", concat(["inks: caf", [0xe9]]))
    expect run_command("latin1.job") == failure(2, "the job file isn't UTF-8 text")
  })
}

test "a control character in the job file doesn't reach the terminal" {
  with_tool(() => {
    refused = run_command("", input: job_text + "inks: \u{1b}[2J")
    expect refused.exit_code == 2 and not refused.stderr.contains("\u{1b}")
  })
}

test "the help shows the job format" {
  with_tool(() => {
    expect run_command("--help").stdout.contains("order: white < red")
  })
}

test "a reader that goes away ends the tool with 141" {
  with_tool(() => {
    process = start_command("shirt.job")
    process.close_output()
    expect process.wait_for_exit(1m) == 141
  })
}
