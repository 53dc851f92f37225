// Judges the names of inks: which are allowed, and which two are the same ink.
import unicode
import ./mistakes { Problem }

// Whether a list such as "a, b" has this name.
pub spec fn has_name(list: Str, name: Str) -> Bool {
  not unicode.trim(list).is_empty() and any part in list.split(',') { unicode.trim(part) == name }
}

pub spec fn can_be_seen(name: Str) -> Bool {
  any c in name.chars { not c.is_space() and not unicode.is_default_ignorable(c) }
}

pub fn read_names(list: Str) -> List<Str> {
  claim if succeeds {
    every name: Text { result.has(name) == has_name(list, name) }
  }

  claim if succeeds {
    every name in result {
      can_be_seen(name) and not has_stray_hash(name) and not has_stray_colon(name)
    }
  }

  if unicode.trim(list).is_empty() { return [] }

  names = list.split(',').map(name => unicode.trim(name))
  for name in names { check_name(name) }

  names
}

pub fn check_name(name: Str) {
  if name.chars.all(is_blank) { fail Problem.blank_name }
  if name.chars.any(c => c == '<' or c.is_unsafe_to_print()) { fail Problem.bad_name(name) }
  if has_stray_hash(name) { fail Problem.hash_in_name(name) }
  if has_stray_colon(name) { fail Problem.colon_in_name(name) }
}

// The marks that set the direction of text are invisible too, but count as control characters.
fn is_blank(c: Char) -> Bool {
  c.is_space() or (unicode.is_default_ignorable(c) and not c.is_unsafe_to_print())
}

// A # belongs in a name only right before a digit, as in "Blue #2".
pub fn has_stray_hash(name: Str) -> Bool {
  any at in 0..name.size { name[at] == '#' and not has_digit_at(name, at + 1) }
}

// A colon belongs in a name only between two digits, as in "mix 3:1".
pub fn has_stray_colon(name: Str) -> Bool {
  any at in 0..name.size {
    name[at] == ':' and not (has_digit_at(name, at - 1) and has_digit_at(name, at + 1))
  }
}

pub fn has_digit_at(text: Str, at: Int) -> Bool { text.get(at) is some(byte) and byte.is_digit() }

// Two names are one ink if this is the same for both. It leaves out invisible characters, capitals,
// how an accent was typed, and the amount and kind of white space between words.
pub fn plain_spelling(name: Str) -> Text {
  // These go first, since one may stand between two spaces, or between a letter and its accent.
  visible = Text.from_chars(name.chars.filter(c => not unicode.is_default_ignorable(c)))
  unicode.name_key(unicode.words(visible).join(" "))
}
