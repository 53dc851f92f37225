// What can be wrong with a job file, and how each is worded for the operator.
import ./job { CoatCount }
import ./job_lines { Key }

// `line` is none if the mistake is in the file as a whole.
pub data Mistake { line: Int?, problem: Problem }

pub type Problem =
  | stray_line_break
  | starts_like_ink
  | no_colon
  | unknown_key(Text)
  | repeated_key(Key)
  | missing_key(Key)
  | bad_station_count
  | bad_dryer_count
  | no_inks
  | every_ink_skipped
  | blank_name
  | bad_name(Text)
  | hash_in_name(Text)
  | colon_in_name(Text)
  | repeated_ink(Text)
  | respelled_ink(name: Text, first: Text)
  | unknown_ink(Text)
  | order_without_sign
  | bad_coats
  | conflicting_coats(name: Text, first: CoatCount, second: CoatCount)

pub fn Problem.message(self) -> Text {
  match self {
    :stray_line_break => "there's a line break inside this line: end each line with LF or CR LF"
    :starts_like_ink => "a line can't start with # and a digit: "
      + "keep a list on one line, or put a space after a comment's #"
    :no_colon => "expected a key, a colon and a value, as in \"stations: 8\""
    :unknown_key(name) =>
      "\"{name}\" isn't a key: use stations, dryers, inks, coats, flash, order or skip"
    :repeated_key(key) => "there's already a \"{key.name}:\" line"
    :missing_key(key) => "there's no \"{key.name}:\" line"
    :bad_station_count => "stations has to be a whole number, 1 or more"
    :bad_dryer_count => "dryers has to be a whole number, 0 or more"
    :no_inks => "the job has no inks: list them as in \"inks: white, red\""
    :every_ink_skipped => "every ink is skipped, so there's nothing to print"
    :blank_name => "an ink's name is missing"
    :bad_name(name) => "\"{name}\" can't name an ink, since it has a < or a control character"
    :hash_in_name(name) =>
      "\"{name}\" can't name an ink, since it has a #: put a comment on a line of its own"
    :colon_in_name(name) =>
      "\"{name}\" can't name an ink, since it has a colon: put each key on a line of its own"
    :repeated_ink(name) => "\"{name}\" is listed twice"
    :respelled_ink(name, first) => "\"{name}\" is listed twice, first as \"{first}\""
    :unknown_ink(name) => "\"{name}\" isn't on an \"inks:\" line"
    :order_without_sign => "an order needs a < between its inks, as in \"white < red\""
    :bad_coats => "give coats as in \"coats: 2 of white\", with a number from 1 to 9"
    :conflicting_coats(name, first, second) => "\"{name}\" is given both {first} and {second} coats"
  }
}
