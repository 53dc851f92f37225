// Splits a job file into lines, and each line into its key and value.
import unicode
import ./ink_names { has_digit_at }
import ./mistakes { Mistake }

pub type Key = stations | dryers | inks | coats | flash | order | skip

// A line that's neither blank nor a comment. Lines are numbered from 1.
pub data Entry { line: Int, key: Key, value: Str }

// A file's lines, as the proofs know them. A byte-order mark isn't part of the first.
pub spec fn lines_of(text: Str) -> [Str] { text.trim_prefix("\u{feff}").lines() }

// Whether the line starts as an ink such as "#1" does.
pub spec fn starts_like_ink(line: Str) -> Bool {
  content = unicode.trim(line)
  content.size >= 2 and content[0] == '#' and '0' <= content[1] <= '9'
}

pub spec fn is_ignored(line: Str) -> Bool {
  unicode.trim(line).is_empty()
    or (unicode.trim(line).starts_with("#") and not starts_like_ink(line))
}

// What a line says, as the proofs know it. It's none if the line is ignored or has no key.
pub spec fn key_and_value(line: Str) -> (Key, Str)? {
  if is_ignored(line) { return none }
  (before, some(after)) = unicode.trim(line).cut(':') else return none
  key = Key.from_name(unicode.trim(before)) else return none
  (key, unicode.trim(after))
}

pub spec fn is_read_from(entry: Entry, line: Str) -> Bool {
  key_and_value(line) is some((key, value)) and entry.key == key and entry.value == value
}

pub fn read_entries(text: Str) -> List<Entry> {
  claim if succeeds {
    every line in lines_of(text) {
      not starts_like_ink(line)
        and (is_ignored(line) or any entry in result { is_read_from(entry, line) })
    }
  }

  claim if succeeds {
    every entry in result {
      any line in lines_of(text) { is_read_from(entry, line) }
    }
  }

  var entries = List<Entry>()
  for index, untrimmed in text.trim_prefix("\u{feff}").lines() {
    line = index + 1
    content = unicode.trim(untrimmed)
    if content.chars.any(is_line_break) { fail Mistake { line, problem: :stray_line_break } }
    if content.starts_with("#") and has_digit_at(content, 1) {
      fail Mistake { line, problem: :starts_like_ink }
    }

    if content.is_empty() or content.starts_with("#") { continue }

    (before, some(value)) = content.cut(':') else fail Mistake { line, problem: :no_colon }
    name = unicode.trim(before)
    key = Key.from_name(name) else fail Mistake { line, problem: :unknown_key(name) }
    entries.push(Entry { line, key, value: unicode.trim(value) })
  }

  entries
}

// Unicode's line breaks other than LF. They don't end a line here, but an editor or a terminal may
// show what follows one as a line of its own. It mustn't vanish into a comment or an ink's name.
fn is_line_break(c: Char) -> Bool {
  c is '\u{b}' | '\u{c}' | '\r' | '\u{85}' | '\u{2028}' | '\u{2029}'
}
