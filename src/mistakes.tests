test Problem.message {
  :stray_line_break               => "there's a line break inside this line: end each line with LF or CR LF"
  :starts_like_ink                => "a line can't start with # and a digit: keep a list on one line, or put a space after a comment's #"
  :no_colon                       => `expected a key, a colon and a value, as in "stations: 8"`
  :unknown_key("ink")             =>
    `"ink" isn't a key: use stations, dryers, inks, coats, flash, order or skip`
  :repeated_key(:dryers)          => `there's already a "dryers:" line`
  :missing_key(:stations)         => `there's no "stations:" line`
  :bad_station_count              => "stations has to be a whole number, 1 or more"
  :bad_dryer_count                => "dryers has to be a whole number, 0 or more"
  :no_inks                        => `the job has no inks: list them as in "inks: white, red"`
  :every_ink_skipped              => "every ink is skipped, so there's nothing to print"
  :blank_name                     => "an ink's name is missing"
  :bad_name("a < b")              => `"a < b" can't name an ink, since it has a < or a control character`
  :hash_in_name("a # b")          =>
    `"a # b" can't name an ink, since it has a #: put a comment on a line of its own`
  :colon_in_name("a: b")          =>
    `"a: b" can't name an ink, since it has a colon: put each key on a line of its own`
  :repeated_ink("red")            => `"red" is listed twice`
  :respelled_ink("Red", "red")    => `"Red" is listed twice, first as "red"`
  :unknown_ink("red")             => `"red" isn't on an "inks:" line`
  :order_without_sign             => `an order needs a < between its inks, as in "white < red"`
  :bad_coats                      => `give coats as in "coats: 2 of white", with a number from 1 to 9`
  :conflicting_coats("red", 2, 3) => `"red" is given both 2 and 3 coats`
}
