// Builds a job from the lines of its file. README.md describes the format.
import unicode
import ./ink_names {
  can_be_seen, check_name, has_name, has_stray_colon, has_stray_hash, plain_spelling, read_names,
}
import ./job { CoatCount, DryerCount, Ink, Job, StationCount }
import ./job_lines {
  Entry, Key, is_ignored, key_and_value, lines_of, read_entries, starts_like_ink,
}
import ./mistakes { Mistake, Problem }

part job_file_proof

// What the lines have said so far.
type Draft {
  stations: StationCount? = none,
  dryers: DryerCount? = none,
  inks: List<Ink> = [],
  indexes: Map<Text, Size> = Map(),
  listed_as: Map<Text, Text> = Map(),  // Each ink's name, by its plain spelling.

  // The counts that coats lines have given, by name. `inks` has them too, for the job, but can't
  // tell a given 1 from the default, and only a given one conflicts with a later count.
  given_coats: Map<Text, CoatCount> = Map(),
}
  claim every name, index in @indexes { index < @inks.size and @inks[index].name == name }
  claim every index, ink in @inks { @indexes.get(ink.name) == index }
  claim every name, coats in @given_coats {
    @indexes.get(name) is some(index) and @inks[index].coats == coats
  }
  claim every ink in @inks {
    can_be_seen(ink.name) and not has_stray_hash(ink.name) and not has_stray_colon(ink.name)
  }

pub fn parse(text: Str) -> Job {
  // No ink, flash, order or skip in the file is lost, and each name stands for one ink.
  claim if succeeds {
    every line in lines_of(text) { keeps_line(result.inks, line) }
  }

  claim if succeeds { result.inks.all_distinct(ink => ink.name) }

  // An ink is only skipped if a skip line names it.
  claim if succeeds {
    every ink in result.inks {
      if ink.is_skipped {
        any line in lines_of(text) { asks_to_skip(line, ink.name) }
      }
    }
  }

  // A line that starts like an ink's name doesn't pass for a comment, or for anything else.
  claim if succeeds {
    every line in lines_of(text) { not starts_like_ink(line) }
  }

  // An ink that's on a coats line has just that many coats.
  claim if succeeds {
    every line in lines_of(text) { keeps_coats(result.inks, line) }
  }

  // No slip passes for an ink's name.
  claim if succeeds {
    every ink in result.inks {
      not has_stray_hash(ink.name) and not has_stray_colon(ink.name)
    }
  }

  // Invisible characters and white space alone never make an ink.
  claim if succeeds {
    every ink in result.inks { can_be_seen(ink.name) }
  }

  // No ink is listed twice, however it's typed.
  claim if succeeds { result.inks.all_distinct(ink => plain_spelling(ink.name)) }

  // There's something to print.
  claim if succeeds { result.inks.any(ink => not ink.is_skipped) }

  entries = read_entries(text)

  // The inks are read first, so that a line may name one that's listed below it.
  var draft = Draft {}
  sorted = entries.sorted_by(entry => entry.key != :inks)
  for at, entry in sorted {
    invariant draft.knows_spellings()
    invariant every done in sorted[..at] { keeps(draft.inks, done.key, done.value) }
    invariant every done in sorted[..at] {
      done.key != :coats or records_list(draft.given_coats, done.value)
    }

    invariant every ink in draft.inks {
      if ink.is_skipped {
        any asked in sorted { asked.key == :skip and has_name(asked.value, ink.name) }
      }
    }

    spec was = draft.inks
    draft.apply(entry) catch problem { fail Mistake { line: entry.line, problem } }
    prove every done in sorted[..at] { keeps(draft.inks, done.key, done.value) } by {
      still_keeps(draft.inks, was, done.key, done.value)
    }
  }

  prove every entry in sorted {
    entry.key != :coats or get_their_coats(draft.inks, entry.value)
  } by {
    recorded_coats_reach_inks(draft, entry.value)
  }

  draft.finish() catch problem { fail Mistake { line: none, problem } }
}

fn Draft.apply(edit self, entry: Entry) {
  claim if succeeds and (old self).knows_spellings() { @knows_spellings() }
  claim if succeeds {
    extends(@inks, old @inks) and keeps(@inks, entry.key, entry.value)
  }

  claim if succeeds { forgets_no_count(@given_coats, old @given_coats) }
  claim if succeeds and entry.key == :coats { records_list(@given_coats, entry.value) }
  claim if succeeds and entry.key == :skip { only_skips(@inks, old @inks, entry.value) }
  claim if succeeds and entry.key != :skip { skips_no_more(@inks, old @inks) }

  match entry.key {
    :stations => {
      if @stations is not none { fail Problem.repeated_key(:stations) }
      count = entry.value.to_int() else fail Problem.bad_station_count
      @stations = StationCount.of(count) else fail Problem.bad_station_count
    }
    :dryers => {
      if @dryers is not none { fail Problem.repeated_key(:dryers) }
      count = entry.value.to_int() else fail Problem.bad_dryer_count
      @dryers = DryerCount.of(count) else fail Problem.bad_dryer_count
    }
    :inks => @add_inks(entry.value)
    :coats => @add_coats(entry.value)
    :flash => @add_flashes(entry.value)
    :order => @add_order(entry.value)
    :skip => @add_skips(entry.value)
  }
}

fn Draft.add_inks(edit self, list: Str) {
  claim if succeeds and (old self).knows_spellings() { @knows_spellings() }
  claim if succeeds { extends(@inks, old @inks) and keeps(@inks, :inks, list) }
  claim if succeeds { skips_no_more(@inks, old @inks) }

  for name in read_names(list) {
    if @indexes.has(name) { fail Problem.repeated_ink(name) }
    plain = plain_spelling(name)
    if @listed_as.get(plain) is some(first) { fail Problem.respelled_ink(name, first) }

    @listed_as[plain] = name
    @indexes[name] = @inks.size
    @inks.push(Ink { name })
  }
}

fn Draft.add_coats(edit self, list: Str) {
  claim if succeeds and (old self).knows_spellings() { @knows_spellings() }
  claim if succeeds {
    extends(@inks, old @inks) and forgets_no_count(@given_coats, old @given_coats)
  }

  claim if succeeds { records_list(@given_coats, list) }
  claim if succeeds { skips_no_more(@inks, old @inks) }

  if list.is_empty() { return }
  items = list.split(',').map(item => unicode.trim(item))
  for at, item in items {
    invariant extends(@inks, old @inks) and forgets_no_count(@given_coats, old @given_coats)
    invariant every done in items[..at] { records_item(@given_coats, done) }

    (coats, name) = read_coats(item) else fail Problem.bad_coats
    check_name(name)
    ink = @indexes.get(name) else fail Problem.unknown_ink(name)
    if @given_coats.get(name) is some(first) and first != coats {
      fail Problem.conflicting_coats(name, first, coats)
    }

    @given_coats[name] = coats
    @inks[ink].coats = coats
  }
}

fn Draft.add_flashes(edit self, list: Str) {
  claim if succeeds { extends(@inks, old @inks) and keeps(@inks, :flash, list) }
  claim if succeeds { skips_no_more(@inks, old @inks) }

  for ink in @find_inks(list) { @inks[ink].needs_flash = true }
}

fn Draft.add_skips(edit self, list: Str) {
  claim if succeeds { extends(@inks, old @inks) and keeps(@inks, :skip, list) }
  claim if succeeds { only_skips(@inks, old @inks, list) }

  for ink in @find_inks(list) { @inks[ink].is_skipped = true }
}

// In "a, b < c < d", each ink goes down before those in the next group.
fn Draft.add_order(edit self, value: Str) {
  claim if succeeds { extends(@inks, old @inks) and keeps(@inks, :order, value) }
  claim if succeeds { skips_no_more(@inks, old @inks) }

  if value.is_empty() { return }
  groups = value.split('<').map(group => @find_inks(group))
  if groups.size < 2 { fail Problem.order_without_sign }
  if groups.any(group => group.is_empty()) { fail Problem.blank_name }

  for at in 1..groups.size {
    invariant every done in 1..at { all_follow(@inks, groups[done], groups[done - 1]) }

    @put_after(groups[at], groups[at - 1])
  }

  proof chain_is_kept(@inks, groups, value)
}

fn Draft.put_after(edit self, later: [Size], earlier: [Size]) {
  claim extends(@inks, old @inks) and @inks.size == old @inks.size
  claim all_follow(@inks, later, earlier)
  claim skips_no_more(@inks, old @inks)

  for ink in later { @inks[ink].after.extend(earlier) }
}

fn Draft.find_inks(self, list: Str) -> List<Size> {
  claim if succeeds { are_named(@inks, result, list) }
  claim if succeeds {
    every index in result { index < @inks.size and has_name(list, @inks[index].name) }
  }

  read_names(list).map(name => @indexes.get(name) else fail Problem.unknown_ink(name))
}

fn Draft.finish(take self) -> Job {
  stations = @stations else fail Problem.missing_key(:stations)
  dryers = @dryers else fail Problem.missing_key(:dryers)
  if @inks.is_empty() { fail Problem.no_inks }
  if @inks.all(ink => ink.is_skipped) { fail Problem.every_ink_skipped }

  // allow(slow-guard): Job's rule about indexes is checked once, as the file is read.
  Job { stations, dryers, inks: @inks }
}

// Reads the count and the name from a trimmed item, such as "2 of white".
fn read_coats(item: Str) -> (CoatCount, Str)? {
  digit = try item.get(0)
  coats = try CoatCount.of(Int(try digit.to_digit(10)))
  rest = try after_space(item[1..])
  (coats, try after_space(try rest.strip_prefix("of")))
}

// What follows the white space that the text starts with, or none if it doesn't start with any.
// The text mustn't end in white space.
fn after_space(text: Str) -> Str? {
  rest = unicode.trim(text)
  if rest.size < text.size { rest } else { none }
}
