// Writes job files from generated lines, and reads them back. What a file means is worked out from
// those lines, and never from its text.
import sim
import unicode
import ./job { CoatCount }
import ./job_file { parse }
import ./mistakes { Mistake, Problem }

// Some of these differ only slightly, and some look like the file's own syntax.
table Name | text: Str {
  red      | "red"
  capital  | "Réd"
  longer   | "red 2"
  numbered | "Blue #2"
  hashed   | "#9"
  keyed    | "flash 3:1"
  accented | "café crème"
}

type Group = List<Name> where 1 <= it.size <= 3
type Chain = List<Group> where 2 <= it.size <= 4
type Counts = List<(CoatCount, Name)> where it.size <= 3
type Skips = List<Name> where it.size <= 3

type Line =
  | inks(List<Name>)
  | coats(Counts)
  | flash(Group)
  | order(Chain)
  | skip(Skips)
  | comment(Name)
  | blank

fn listed_names(lines: [Line]) -> List<Name> {
  lines.flat_map(line => if line is :inks(names) { copy names } else { [] })
}

// The first count of coats that the lines give for this ink.
fn coats_of(lines: [Line], name: Name) -> CoatCount {
  for line in lines {
    if line is :coats(items) and items.first_where(item => item.1 == name) is some(item) {
      return item.0
    }
  }

  1
}

// The same lines, changed so that every name is listed exactly once and has one count of coats, and
// so that some ink isn't skipped.
fn listing_each_once(take lines: List<Line>) -> List<Line> {
  var seen = Set<Name>()
  lines.insert(Sim.below(lines.size + 1), :inks(copy Name.all))
  drawn = copy lines
  printed = sim.one_of(Name.all)
  for edit line in lines {
    if line is :coats(items) {
      line = :coats(items.map(((_, name)) => (coats_of(drawn, name), name)))
    }

    if line is :skip(names) { line = :skip(names.filter(name => name != printed)) }
    if edit line is :inks(names) { names.retain(name => seen.add(name)) }
  }

  lines
}

fn padded(text: Str) -> Text {
  spaces = ["", " ", "  \t", "\u{a0}"]
  "{sim.one_of(spaces)}{text}{sim.one_of(spaces)}"
}

fn group_text(names: [Name]) -> Text { names.map(name => padded(name.text)).join(",") }

fn coats_text(count: Int, name: Name) -> Text {
  gaps = [" ", "\t", "\u{a0} "]
  padded("{count}{sim.one_of(gaps)}of{sim.one_of(gaps)}{name.text}")
}

fn Line.text(self) -> Text {
  match self {
    :inks(names) => "{padded("inks")}:{group_text(names)}"
    :coats(items) =>
      "{padded("coats")}:{items.map(((count, name)) => coats_text(count, name)).join(",")}"
    :flash(names) => "{padded("flash")}:{group_text(names)}"
    :order(chain) => "{padded("order")}:{chain.map(group => group_text(group)).join("<")}"
    :skip(names) => "{padded("skip")}:{group_text(names)}"
    :comment(name) => padded("# flash: {name.text}")
    :blank => padded("")
  }
}

fn line_texts(lines: [Line], stations: Int, dryers: Int) -> List<Text> {
  var texts = lines.map(line => line.text())
  texts.insert(Sim.below(texts.size + 1), "stations:{padded("{stations}")}")
  texts.insert(Sim.below(texts.size + 1), "dryers:{padded("{dryers}")}")
  texts
}

fn file_text(texts: [Text]) -> Text {
  ending = sim.one_of(["\n", "\r\n"])
  "{sim.one_of(["", "\u{feff}"])}{texts.join(ending)}{sim.one_of(["", ending])}"
}

fn Line.puts_before(self, earlier: Name, later: Name) -> Bool {
  :order(chain) = self else return false
  any at in 1..chain.size { chain[at - 1].has(earlier) and chain[at].has(later) }
}

test "a job has just the inks, coats, flashes, orders and skips that its file gives" (
  drawn: List<Line>,
  more_stations: u32,
  dryers: u32,
) {
  lines = listing_each_once(drawn)
  names = listed_names(lines)
  stations = 1 + Int(more_stations)

  job = parse(file_text(line_texts(lines, stations, dryers)))
  expect job.stations == stations and job.dryers == dryers and job.inks.size == names.size
  for index, ink in job.inks {
    name = names[index]
    expect ink.name == name.text
    expect ink.coats == coats_of(lines, name)
    expect ink.needs_flash == lines.any(line => line is :flash(group) and group.has(name))
    expect ink.is_skipped == lines.any(line => line is :skip(group) and group.has(name))
    for other, earlier in names {
      expect ink.after.has(other) == lines.any(line => line.puts_before(earlier, name))
    }
  }
}

test "a mistake is reported with its line, whatever is around it" (drawn: List<Line>) {
  cases: List<(Str, Problem)> = [
    ("flash red", :no_colon),
    ("Flash: red", :unknown_key("Flash")),
    ("inks: gold, gold", :repeated_ink("gold")),
    ("inks: gold, Gold", :respelled_ink("Gold", "gold")),
    ("coats: 2 red", :bad_coats),
    ("coats: 2 of red  2", :unknown_ink("red  2")),
    ("flash: red, RED", :unknown_ink("RED")),
    ("flash: red < Réd", :bad_name("red < Réd")),
    ("order: red < Réd, red  2 < #9", :unknown_ink("red  2")),
    ("order: red, < Réd", :blank_name),
    ("order: red < Réd <", :blank_name),
    ("order: red, Réd", :order_without_sign),
    ("skip: red, RED", :unknown_ink("RED")),
  ]
  good = line_texts(listing_each_once(drawn), 8, 1)
  for (bad, problem) in cases {
    var texts = copy good
    at = Sim.below(texts.size + 1)
    texts.insert(at, bad)
    expect parse(file_text(texts)) fails mistake and mistake == Mistake { line: at + 1, problem }
  }
}

// These tests read the whole file again for each of its lines.
type FewLines = List<Line> where it.size <= 12

fn has_key(text: Str) -> Bool { text.has(':') and not unicode.trim(text).starts_with("#") }

// Adds the tail to each line that has a key, in turn.
fn expect_refused_on_each_line(texts: [Text], tail: Str) {
  for at, text in texts {
    if not has_key(text) { continue }
    slipped = file_text(texts[..at] + ["{text}{tail}"] + texts[at + 1..])
    expect parse(slipped) fails mistake and mistake.line == at + 1
  }
}

test "a line that has another run into it is refused, whatever their keys" (drawn: FewLines) {
  texts = line_texts(listing_each_once(drawn), 8, 1)
  for next in [
    "stations:8", "dryers: 1", "inks: gold", "coats:2 of red", "flash: red", "flash:",
    "order: red < #9", "skip: red", "skip:",
  ] {
    expect_refused_on_each_line(texts, padded(next))
  }
}

test "a line that ends in a note is refused, whatever its key" (drawn: FewLines, about: Group) {
  texts = line_texts(listing_each_once(drawn), 8, 1)
  for note in ["#", "#top", "# 2 coats", "##2", "# {group_text(about)}"] {
    expect_refused_on_each_line(texts, padded(note))
  }
}

test "the rest of a wrapped list is refused, whichever ink it starts with" (
  drawn: FewLines,
  others: List<Name>,
) {
  texts = line_texts(listing_each_once(drawn), 8, 1)
  for first in Name.all {
    at = Sim.below(texts.size + 1)
    wrapped = file_text(texts[..at] + [group_text([first] + others)] + texts[at..])
    expect parse(wrapped) fails mistake and mistake.line == at + 1
  }
}

test "a line that starts with # is a comment just if no ink's name could start that way" {
  job_text = "stations: 8\ndryers: 1\ninks: red\n"
  printable = List.filled_by(95, at => Char(u8(32 + at)))
  for c in printable + "²٣１\u{a0}\u{200b}".char_list() {
    start = "#{c}1"
    if is_accepted("{job_text}inks: {start}") {
      expect parse(job_text + padded(start)) fails mistake and mistake.line == 4
    } else {
      expect parse(job_text + padded(start)) == parse(job_text)
    }
  }
}

fn is_accepted(text: Str) -> Bool {
  _ = parse(text) catch _ { return false }
  true
}

// These are all different inks, however alike they look.
table Shade | text: Str {
  plain     | "rose"
  acute     | "rosé"
  grave     | "rosè"
  spaced    | "café au lait"
  unspaced  | "café aulait"
  stacked   | "đỏ đậm"
  cyrillic  | "жёлтый"
  numbered  | "red 2"
  raised    | "red ²"
}

type Shades = List<Shade> where 1 <= it.size <= 10

// One of the ways that someone might type it.
fn Shade.typed(self) -> Text {
  var typed = ""
  for c in @text.chars {
    if c == ' ' {
      typed.add(sim.one_of([" ", "  ", "\u{a0}", "\u{2009}", " \u{3000} "]))
    } else {
      letter = "{sim.one_of([c, unicode.upper_char(c)])}"
      typed.add(sim.one_of([unicode.nfc(letter), unicode.nfd(letter)]))
    }
  }

  typed
}

fn expect_refused_just_if_repeated(shades: [Shade], names: [Text]) {
  var text = "stations: 8\ndryers: 1"
  for at, name in names {
    text.add(if at == 0 or Sim.below(2) == 0 { "\ninks: {name}" } else { ", {name}" })
    if shades[..at].find(shades[at]) is some(first) {
      first_as = if names[first] == name { "" } else { ", first as \"{names[first]}\"" }
      expect parse(text) fails mistake
        and mistake.line == text.lines().size
        and mistake.problem.message() == "\"{name}\" is listed twice{first_as}"
      return
    }

    expect parse(text).inks.map(ink => ink.name) == names[..at + 1]
  }
}

test "a list is refused just if it has one ink twice, however each is typed" (shades: Shades) {
  expect_refused_just_if_repeated(shades, shades.map(shade => shade.typed()))
}

fn chars_with(property: Str) -> List<Char> {
  ranges = unicode.property_ranges(property) else panic("Unicode has this property")
  var chars = List<Char>()
  for range in ranges.chunks(2) {
    for code in range[0]..=range[1] {
      chars.push(Char.of(u32(code)) else panic("it's a character"))
    }
  }

  chars
}

const invisibles: List<Char> = chars_with("Default_Ignorable_Code_Point")

expect invisibles.size == 4174  // This is Unicode's own count.

const allowed_invisibles: List<Char> = invisibles.filter(c => not c.is_unsafe_to_print())

// Pastes a few in anywhere, even between a letter and its accent.
fn with_invisibles(text: Str) -> Text {
  var chars = text.char_list()
  for _ in 0..Sim.below(4) {
    chars.insert(Sim.below(chars.size + 1), sim.one_of(allowed_invisibles))
  }

  Text.from_chars(chars)
}

test "invisible characters don't tell two inks apart, wherever they stand" (shades: Shades) {
  expect_refused_just_if_repeated(shades, shades.map(shade => with_invisibles(shade.typed())))
}

test "no invisible character makes an ink, alone or beside a name" {
  job_text = "stations: 8\ndryers: 1\ninks: red\n"
  for c in invisibles {
    cases: List<(Text, Problem)> = [
      ("{c}", :blank_name),
      ("{c} {c}", :blank_name),
      ("{c} red{c}", :respelled_ink("{c} red{c}", "red")),
    ]
    for (name, usual) in cases {
      problem = if c.is_unsafe_to_print() { Problem.bad_name(name) } else { usual }
      expect parse("{job_text}inks: {name}") fails mistake
        and mistake == Mistake { line: 4, problem }
    }
  }
}

fn expect_found_just_if_same(listed: Str, named: Str) {
  for line in [
    "coats: 2 of {named}",
    "flash: {named}",
    "order: {named} < black",
    "order: black < {named}",
    "skip: {named}",
  ] {
    text = "stations: 8\ndryers: 1\ninks: {listed}, black\n{line}"
    if named == listed {
      expect parse(text).inks[0].name == listed
    } else {
      expect parse(text) fails mistake
        and mistake == Mistake { line: 4, problem: :unknown_ink(named) }
    }
  }
}

test "a count of coats, a flash, an order or a skip has to spell its ink just as it's listed" (
  shade: Shade,
) {
  listed = shade.typed()
  expect_found_just_if_same(listed, shade.typed())

  pasted = with_invisibles(listed)
  expect_found_just_if_same(pasted, pasted)
  expect_found_just_if_same(pasted, listed)
  expect_found_just_if_same(listed, pasted)
}

// In Unicode, white space that doesn't move along the line starts a new one.
fn starts_new_line(c: Char) -> Bool {
  c.is_space() and c != '\t' and unicode.category(c) != :space_separator
}

// Every line break is a space or a control character.
fn spaces_and_controls() -> List<Char> {
  List
    .filled_by(0x10000, code => Char.of(u32(code)))
    .filter_map(c => c)
    .filter(c => c.is_space() or c.is_unsafe_to_print())
}

const stray_breaks: List<Char> = spaces_and_controls().filter(c => c != '\n' and starts_new_line(c))

expect stray_breaks.size == 6  // With LF, Unicode has seven.

test "no line is lost, whichever of Unicode's line breaks comes before it" (drawn: List<Line>) {
  texts = line_texts(listing_each_once(drawn), 8, 1)
  for stray in stray_breaks {
    line = 1 + Sim.below(texts.size - 1)
    (above, below) = (texts[line - 1], texts[line])
    joined = file_text(texts[..line - 1] + ["{above}{stray}{below}"] + texts[line + 1..])
    if above.chars.all(c => c.is_space()) or below.chars.all(c => c.is_space()) {
      expect parse(joined) == parse(file_text(texts))
    } else {
      expect parse(joined) fails mistake and mistake == Mistake { line, problem: :stray_line_break }
    }
  }
}

test "a comment may hold any space or control character that doesn't start a new line" {
  job_text = "stations: 8\ndryers: 1\ninks: red\n"
  for c in spaces_and_controls().filter(c => not starts_new_line(c)) {
    expect parse("{job_text}# Don't{c}flash: red") == parse(job_text)
  }
}
