# Notes

## Open questions
- **Which language's capitals?** Here names are compared by Unicode's default rules, whatever the
  language. The capitals of `ß` are `SS`, so `weiß`, `WEISS` and `weiss` are all one ink, and a
  ligature such as `ﬁ` likewise counts as its letters. `I` only goes with `i`, so the Turkish
  `kırmızı` and `KIRMIZI` are two inks.

## Rules that must always hold
1. Every ink has one screen and is printed once, and never before an ink that has to go under it.
2. An ink that needs flashing is flashed before any other ink is printed, since any screen would
   pick it up wet. It's flashed even if it's last.
3. A shirt is never printed at the stop right after a flash, even from one revolution into the next.
4. The layout fits my press: one thing at each station for the whole job, and no more stations or
   dryers than I have.
5. No plan that keeps these rules takes fewer revolutions.
6. A job is only refused if no plan exists, and I'm told why.
7. A mistake in my job file is pointed out, and never guessed at.
8. No sheet is printed if a name has a colon that isn't between two digits, or a `#` that isn't right
   before a digit.
9. No sheet is printed if an ink is listed twice, even with other capitals, other white space between
   its words, or an accent typed another way.

## Other rules
- A shirt goes on just before station 1 and comes off just after the last station, so any station
  may hold a screen or a dryer.
- Two inks never share a flash. For print-flash-print, list two inks, which take two screens.
- If a job can't fit for several reasons, only the first is given: a circle in the ink order, then no
  dryer, then too few stations. Likewise, only one mistake in a job file is reported at a time.
- If several flashed inks could be moved to the end to save a revolution, it's the last listed one.
- A job with no inks is a mistake in the file, and so is a second `stations` or `dryers` line, or a
  control character in an ink's name, such as a tab between its words. Repeating a flash or an order
  is harmless.
- If a name has several faults, a `<` or a control character is reported first, then a `#`, and then
  a colon.
- A job file is UTF-8, and may have a byte-order mark and Windows line endings. Any other line
  break inside a line, such as a lone CR, a vertical tab or a form feed, is a mistake, even in a
  comment.
- The revolutions count the last flash too, and a partly used revolution counts as a whole one.
