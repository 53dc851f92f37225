// What a job file's lines ask for, as the proofs know it. None of this runs.
part of job_file

spec fn goes_before(inks: [Ink], earlier: Str, later: Str) -> Bool {
  any ink in inks {
    ink.name == later
      and any index in ink.after { index < inks.size and inks[index].name == earlier }
  }
}

spec fn group_goes_before(inks: [Ink], first: Str, second: Str) -> Bool {
  every earlier: Text {
    every later: Text {
      if has_name(first, earlier) and has_name(second, later) { goes_before(inks, earlier, later) }
    }
  }
}

// Whether these inks have all that a line with this key and value asks for, as far as later lines
// can only add to it. That leaves out coats.
spec fn keeps(inks: [Ink], key: Key, value: Str) -> Bool {
  match key {
    :stations | :dryers | :coats => true
    :inks => every name: Text {
      if has_name(value, name) {
        any ink in inks { ink.name == name }
      }
    }
    :flash => every name: Text {
      if has_name(value, name) {
        any ink in inks { ink.name == name and ink.needs_flash }
      }
    }
    :skip => every name: Text {
      if has_name(value, name) {
        any ink in inks { ink.name == name and ink.is_skipped }
      }
    }
    :order => every i, first in value.split('<') {
      every j, second in value.split('<') {
        if j == i + 1 { group_goes_before(inks, first, second) }
      }
    }
  }
}

// Whether the line is ignored, or else these inks have what it asks for, apart from coats.
spec fn keeps_line(inks: [Ink], line: Str) -> Bool {
  is_ignored(line) or (key_and_value(line) is some((key, value)) and keeps(inks, key, value))
}

// Whether this is a skip line that names this ink.
spec fn asks_to_skip(line: Str, name: Str) -> Bool {
  key_and_value(line) is some((:skip, list)) and has_name(list, name)
}

// Whether each skipped ink was skipped already, or else is in the list.
spec fn only_skips(inks: [Ink], earlier: [Ink], list: Str) -> Bool {
  every at, ink in inks {
    if ink.is_skipped {
      (at < earlier.size and earlier[at].is_skipped) or has_name(list, ink.name)
    }
  }
}

spec fn skips_no_more(inks: [Ink], earlier: [Ink]) -> Bool { only_skips(inks, earlier, "") }

// Whether each item of a list such as "2 of a, 3 of b" names an ink that has that many coats.
spec fn get_their_coats(inks: [Ink], list: Str) -> Bool {
  list.is_empty() or every item in list.split(',') {
    read_coats(unicode.trim(item)) is some((coats, name))
      and any ink in inks { ink.name == name and ink.coats == coats }
  }
}

// The same as `keeps_line`, but for coats.
spec fn keeps_coats(inks: [Ink], line: Str) -> Bool {
  if is_ignored(line) { return true }
  (key, value) = key_and_value(line) else return false
  key != :coats or get_their_coats(inks, value)
}

// Whether the count in an item such as "2 of a" is on record for its ink.
spec fn records_item(given: Map<Text, CoatCount>, item: Str) -> Bool {
  read_coats(item) is some((coats, name)) and given.get(name) == coats
}

spec fn records_list(given: Map<Text, CoatCount>, list: Str) -> Bool {
  list.is_empty() or every item in list.split(',') { records_item(given, unicode.trim(item)) }
}

proof fn recorded_coats_reach_inks(draft: Draft, list: Str) {
  claim if records_list(draft.given_coats, list) { get_their_coats(draft.inks, list) }
}

spec fn forgets_no_count(given: Map<Text, CoatCount>, earlier: Map<Text, CoatCount>) -> Bool {
  every name, coats in earlier { given.get(name) == coats }
}

// Whether these indexes have an ink for each name in the list.
spec fn are_named(inks: [Ink], indexes: [Size], list: Str) -> Bool {
  (every index in indexes { index < inks.size }) and every name: Text {
    if has_name(list, name) {
      any index in indexes { inks[index].name == name }
    }
  }
}

// Whether each ink's plain spelling leads back to its own name, so that no two inks share one.
spec fn Draft.knows_spellings(self) -> Bool {
  every ink in @inks { @listed_as.get(plain_spelling(ink.name)) == ink.name }
}

// Whether these inks have all that the earlier ones had.
spec fn extends(inks: [Ink], earlier: [Ink]) -> Bool {
  inks.size >= earlier.size and every at, was in earlier {
    inks[at].name == was.name
      and (inks[at].needs_flash or not was.needs_flash)
      and (inks[at].is_skipped or not was.is_skipped)
      and every index in was.after { inks[at].after.has(index) }
  }
}

proof fn still_keeps(inks: [Ink], was: [Ink], key: Key, value: Str) {
  require extends(inks, was), keeps(was, key, value)
  claim keeps(inks, key, value)

  prove every earlier: Text {
    every later: Text {
      if goes_before(was, earlier, later) { goes_before(inks, earlier, later) }
    }
  }
}

spec fn all_follow(inks: [Ink], later: [Size], earlier: [Size]) -> Bool {
  every ink in later {
    ink < inks.size and every other in earlier { inks[ink].after.has(other) }
  }
}

// An order is carried out by index, and that gives what it asks for by name.
proof fn chain_is_kept(inks: [Ink], groups: [List<Size>], value: Str) {
  require every at, group in value.split('<') {
    at < groups.size and are_named(inks, groups[at], group)
  }

  require every at in 1..groups.size { all_follow(inks, groups[at], groups[at - 1]) }
  claim keeps(inks, :order, value)
}
