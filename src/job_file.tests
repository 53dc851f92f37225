const press = "stations: 8\ndryers: 1\n"

const sample = """
  # A tiger on black shirts.
  stations: 8
  dryers: 1

  inks: white base, orange, Blue #2
  inks: black
  coats: 2 of white base, 9 of black
  flash: white base, Blue #2
  order: white base < orange, Blue #2 < black
  skip: orange
  """

test "every part of the format is read" {
  inks: List<Ink> = [
    Ink { name: "white base", coats: 2, needs_flash: true },
    Ink { name: "orange", after: [0], is_skipped: true },
    Ink { name: "Blue #2", needs_flash: true, after: [0] },
    Ink { name: "black", coats: 9, after: [1, 2] },
  ]
  expect parse(sample) == Job { stations: 8, dryers: 1, inks }
}

test "the order of lines, their endings, spacing and a byte-order mark don't matter" {
  expect parse("\u{feff}order:a<b\r\n flash :\ta \r\ndryers:1\r\ninks:a ,\u{a0}b\r\nstations:8")
    == parse(press + "inks: a, b\nflash: a\norder: a < b\n")
}

test "coats, flash, order and skip may be left blank" {
  expect parse(press + "inks: a\ncoats:\nflash:\norder:\nskip:") == parse(press + "inks: a")
}

fn mistake_in(text: Str) -> Mistake? {
  _ = parse(text) catch mistake { return mistake }
  none
}

test "a mistake is reported with its line" {
  cases: List<(Str, Problem)> = [
    ("flash a", :no_colon),
    ("flush: a", :unknown_key("flush")),
    ("stations: 9", :repeated_key(:stations)),
    ("dryers: 1", :repeated_key(:dryers)),
    ("inks: c,, d", :blank_name),
    ("inks: c < d", :bad_name("c < d")),
    ("inks: c\u{1b}[2J", :bad_name("c\u{1b}[2J")),
    ("inks: b", :repeated_ink("b")),
    ("coats: 2 of A", :unknown_ink("A")),
    ("coats: 2 of a < b", :bad_name("a < b")),
    ("flash: A", :unknown_ink("A")),
    ("order: a < c", :unknown_ink("c")),
    ("order: b > a", :unknown_ink("b > a")),
    ("order: a, b", :order_without_sign),
    ("order: a < < b", :blank_name),
    ("order: a <", :blank_name),
    ("skip: A", :unknown_ink("A")),
    ("skip: a,", :blank_name),
    ("skip: a < b", :bad_name("a < b")),
  ]
  for (line, problem) in cases {
    expect mistake_in(press + "inks: a, b\n\n" + line) == Mistake { line: 5, problem }
  }
}

test "coats may come before their ink, be repeated, and have any white space" {
  lines = "coats:3\tof\u{a0} 2 of a ,1 of of\ninks: 2 of a, of, b\ncoats: 3 of 2 of a, 1 of of"
  expect parse(press + lines).inks.map(ink => ink.coats) == [3, 1, 1]
}

test "an item of coats has to be a digit from 1 to 9, of, and a name" {
  bad_counts = [
    "0 of a", "10 of a", "02 of a", "+2 of a", "-1 of a", "two of a", "٢ of a", "2. of a",
  ]
  bad_words = [
    "2of a", "2 ofa", "2 OF a", "2 a", "2 x a", "a", "of a", "2 of", "2 of ", "2", "é", "",
  ]
  for item in bad_counts[..] + bad_words {
    for list in ["{item}, 2 of a", "2 of a, {item}"] {
      expect mistake_in("{press}inks: a\ncoats: {list}") == Mistake { line: 4, problem: :bad_coats }
    }
  }
}

test "an ink can't be given two counts of coats" {
  (first, second) = each((2, 3), (3, 2), (1, 2), (2, 1))
  problem = Problem.conflicting_coats("a", first, second)
  expect mistake_in("{press}inks: a\ncoats: {first} of a, {second} of a")
    == Mistake { line: 4, problem }
  expect mistake_in("{press}coats: {first} of a\ncoats: {second} of a\ninks: a")
    == Mistake { line: 4, problem }
}

// Tries the name on an inks line, a coats, a flash and a skip line, and at each end of an order.
fn expect_bad_name(name: Str, problem: Problem) {
  for line in [
    "inks: b, {name}",
    "coats: 2 of {name}",
    "flash: {name}, a",
    "order: {name} < a",
    "order: a < {name}",
    "skip: {name}",
  ] {
    expect mistake_in("{press}inks: a\n{line}") == Mistake { line: 4, problem }
  }
}

fn expect_good_name(name: Str) {
  job = parse("{press}inks: {name}, a\ncoats: 2 of {name}\nflash: {name}\norder: {name} < a")
  expect job.inks == [Ink { name, coats: 2, needs_flash: true }, Ink { name: "a", after: [0] }]
  expect parse("{press}inks: {name}, a\nskip: {name}").inks[0].is_skipped
}

test "a colon in a name needs a digit on each side" {
  for name in ["mix 3:1", "0:9", "9:0", "1:2:3", "é10:20é"] { expect_good_name(name) }
  for name in [":", "3:", ":1", "a:1", "3:a", "3 :1", "3: 1", "3::1", "3:1 b:c", "٣:1", "3:１"] {
    expect_bad_name(name, :colon_in_name(name))
  }
}

test "a # in a name needs a digit right after it" {
  for name in ["Blue #2", "#0", "é#9é", "#1#2", "red #2 mesh", "#3:1"] { expect_good_name(name) }
  for name in ["#", "2#", "#top", "red # 2", "##2", "#2 # top", "# top #2", "#٣", "#²"] {
    expect_bad_name(name, :hash_in_name(name))
  }
}

test "a name with nothing but invisible characters and white space is missing" {
  for name in ["\u{200b}", "\u{ad}\u{a0}\u{feff}", "\u{200b}\t\u{200b}"] {
    expect_bad_name(name, :blank_name)
  }

  for name in ["ma\u{ad}roon", "\u{feff} red", "❤\u{fe0f}"] { expect_good_name(name) }
}

test "a name with several faults is reported for the first in rank, wherever they stand" {
  cases: List<(Str, Problem)> = [
    ("red order: a < b", :bad_name("red order: a < b")),
    ("red flash:\ta", :bad_name("red flash:\ta")),
    ("red # a < b", :bad_name("red # a < b")),
    ("red #\ttop", :bad_name("red #\ttop")),
    ("red # note: top", :hash_in_name("red # note: top")),
    ("red flash: a # top", :hash_in_name("red flash: a # top")),
  ]
  for (name, problem) in cases {
    expect mistake_in("{press}inks: {name}") == Mistake { line: 3, problem }
  }
}

test "capitals are compared by Unicode's default rules" {
  for (first, name) in [
    ("weiß", "WEISS"),
    ("weiß", "weiss"),
    ("ﬁre", "fire"),
    ("λευκός", "ΛΕΥΚΌΣ"),
  ] {
    expect mistake_in("{press}inks: {first}, {name}")
      == Mistake { line: 3, problem: :respelled_ink(name, first) }
  }

  expect mistake_in("{press}inks: kırmızı, KIRMIZI") is none
}

test "a line that an editor may show as two is refused, so that its second half isn't lost" {
  split = each("\r", "\u{b}", "\u{c}", "\u{85}", "\u{2028}", "\u{2029}")
  first_half = each("# A note.", "inks: b,")
  expect mistake_in("{press}inks: a\n{first_half}{split}flash: a\n")
    == Mistake { line: 4, problem: :stray_line_break }
}

test "a line that starts with # and a digit ranks as one with no colon does" {
  (line, problem) = each(("#1", Problem.starts_like_ink), ("a1", Problem.no_colon))
  expect mistake_in("stations: 0\ninks: a, a\n{line}\nb") == Mistake { line: 3, problem }
  expect mistake_in("flush: a\n{line}") == Mistake { line: 1, problem: :unknown_key("flush") }
  expect mistake_in("b\n{line}") == Mistake { line: 1, problem: :no_colon }
  expect mistake_in("{line}\rb") == Mistake { line: 1, problem: :stray_line_break }
}

test "a count has to be a whole number in range" {
  bad = each("", "-1", "2.5", "eight", "99999999999999999999")
  expect mistake_in("stations: {bad}") == Mistake { line: 1, problem: :bad_station_count }
  expect mistake_in("dryers: {bad}") == Mistake { line: 1, problem: :bad_dryer_count }
  expect mistake_in("stations: 0") == Mistake { line: 1, problem: :bad_station_count }
}

test "stations, dryers and inks are required" {
  expect mistake_in("") == Mistake { line: none, problem: :missing_key(:stations) }
  expect mistake_in("stations: 8") == Mistake { line: none, problem: :missing_key(:dryers) }
  expect mistake_in(press + "inks:") == Mistake { line: none, problem: :no_inks }
}

test "skipping every ink is only reported if the file has no other mistake" {
  lines = "skip: b, a\ninks: a, b\n"
  expect mistake_in(press + lines) == Mistake { line: none, problem: :every_ink_skipped }
  expect mistake_in(lines) == Mistake { line: none, problem: :missing_key(:stations) }
  expect mistake_in("{lines}stations: 8") == Mistake { line: none, problem: :missing_key(:dryers) }
  expect mistake_in("{press}{lines}order: a") == Mistake { line: 5, problem: :order_without_sign }
  expect mistake_in(press + "skip:") == Mistake { line: none, problem: :no_inks }
}

test "a damaged file is read or refused, without a panic" (position: u16, new_byte: u8?) {
  var damaged = copy sample.bytes
  at = Int(position) % damaged.size
  if new_byte is some(byte) { damaged[at] = byte } else { damaged.truncate(at) }
  _ = mistake_in(damaged.utf8_lossy())
}
