// What the command says of a mistake in the job file, and then of a job that can't fit.
import server/scenarios
import ./main { expect_mistake, expect_refusal }

with scenarios

test "two lines that are run together are pointed out" {
  reason = "can't name an ink, since it has a colon: put each key on a line of its own"
  expect_mistake("inks: white, red flash: white", "line 3: \"red flash: white\" {reason}")
}

test "a note at the end of a line is pointed out" {
  reason = "can't name an ink, since it has a #: put a comment on a line of its own"
  expect_mistake("inks: white, red # top, wet on wet", "line 3: \"red # top\" {reason}")
  expect_mistake(
    "inks: white, red\nflash: white #note: 8 seconds",
    "line 4: \"white #note: 8 seconds\" {reason}",
  )
}

test "a wrapped line that starts with an ink such as #1 is pointed out" {
  advice = "keep a list on one line, or put a space after a comment's #"
  message = "line 5: a line can't start with # and a digit: {advice}"
  expect_mistake("inks: #1, #2\nflash:\n#1", message)
  expect_mistake("flash: #3\ninks: #1, #2\n  #3, mix 3:1", message)
}

test "one ink that's typed in two ways is pointed out" {
  expect_mistake(
    "inks: white, red\ninks: Red\nflash: red",
    `line 4: "Red" is listed twice, first as "red"`,
  )
  expect_mistake(
    "inks: caf\u{e9}, black, cafe\u{301}",
    "line 3: \"cafe\u{301}\" is listed twice, first as \"caf\u{e9}\"",
  )
  expect_mistake(
    "inks: white base, red, White  base",
    `line 3: "White  base" is listed twice, first as "white base"`,
  )
  expect_mistake("inks: white, red\nflash: White", `line 4: "White" isn't on an "inks:" line`)
}

test "invisible characters don't make an ink" {
  expect_mistake(
    "inks: white, white\u{200b}, red\nskip: white",
    "line 3: \"white\u{200b}\" is listed twice, first as \"white\"",
  )
  pasted = "Rose\u{ad}\u{301} \u{feff} base"
  expect_mistake(
    "inks: ros\u{e9} base, red\ninks: {pasted}",
    "line 4: \"{pasted}\" is listed twice, first as \"ros\u{e9} base\"",
  )
  expect_mistake("inks: white, \u{200b} \u{2060}, red", "line 3: an ink's name is missing")
}

test "a mistake on a coats line is pointed out" {
  expect_mistake(
    "inks: white, red\ncoats: 2 of white\ncoats: 2 of red, 3 of white",
    `line 5: "white" is given both 2 and 3 coats`,
  )
  expect_mistake(
    "inks: white, red\ncoats: white twice",
    `line 4: give coats as in "coats: 2 of white", with a number from 1 to 9`,
  )
}

test "a mistake in a job with skip lines is pointed out" {
  expect_mistake("inks: white, red\nskip: White", `line 4: "White" isn't on an "inks:" line`)
  expect_mistake(
    "inks: white, red\nskip: red\nskip: white",
    "every ink is skipped, so there's nothing to print",
  )
  expect_mistake(
    "inks: white, red\nskip: white\ncoats: 2 of white, 3 of white",
    `line 5: "white" is given both 2 and 3 coats`,
  )
}

test "a line that's hidden behind a lone CR is pointed out" {
  expect_mistake(
    "inks: white, red\n# Dark shirts.\rflash: white",
    "line 4: there's a line break inside this line: end each line with LF or CR LF",
  )
}

test "a second stations line is pointed out, even if it agrees with the first" {
  expect_mistake("inks: white, red\nstations: 6", `line 4: there's already a "stations:" line`)
}

test "extra coats are refused without a dryer or a station for it" {
  expect_refusal(
    "stations: 6\ndryers: 0\ninks: white, red\ncoats: 2 of white\n",
    "there's no dryer to flash white",
  )
  short = "it needs 3 stations, for 2 screens and a dryer, and the press has 2"
  expect_refusal("stations: 2\ndryers: 1\ninks: white, red\ncoats: 2 of red\n", short)
}

test "a refusal for no dryer or too few stations leaves out the skipped inks" {
  inks = "inks: white base, red, gold, navy, black\nskip: white base"
  expect_refusal(
    "stations: 8\ndryers: 0\n{inks}\nflash: white base, gold\n",
    "there's no dryer to flash gold",
  )
  expect_refusal(
    "stations: 3\ndryers: 1\n{inks}\nflash: white base\n",
    "it needs 4 stations, for 4 screens, and the press has 3",
  )
}

test "a circle is the first reason that's given, and names its skipped ink" {
  input = """
    stations: 1
    dryers: 0
    inks: white, red, black
    flash: white
    order: white < red < black
    order: black < white
    skip: red
    """
  reason = "its ink order goes in a circle: white < red < black < white"
  expect_refusal(input, reason)
}
