# Notes

## Open questions
None.

## Rules that must always hold
1. Every ink that isn't skipped gets exactly the coats that I asked for, in a row and from one screen,
   and never before the last coat of a printed ink that has to go under it, even if the inks between
   them are skipped.
2. A printed ink that needs flashing is flashed before any other ink is printed, since any screen
   would pick it up wet. It's flashed even if it's last. No coat lands on the one before it until
   that has been flashed and has cooled.
3. A shirt is never printed at the stop right after a flash, even from one revolution into the next.
4. The layout fits my press: one thing at each station for the whole job, and no more stations or
   dryers than I have.
5. No plan that keeps these rules takes fewer revolutions, with coats or without.
6. A job is only refused if no plan exists, and I'm told why.
7. A mistake in my job file is pointed out, and never guessed at. So no sheet is printed if:
   - a name has a colon that isn't between two digits, or a `#` that isn't right before a digit
   - a name has nothing but invisible characters and white space
   - an ink is listed twice, even with other capitals, other white space between its words, other
     invisible characters, or an accent typed another way
   - a line that would pass for a comment starts like an ink's name, with `#` and a digit.
8. A skipped ink is never printed or flashed and takes no station, and the sheet always says that it
   was skipped.
9. The sheet says so whenever my inks were reordered to save revolutions, and never otherwise.

## Other rules
- A shirt goes on just before station 1 and comes off just after the last station, so any station
  may hold a screen or a dryer.
- Two inks never share a flash.
- The refusal for no dryer names every printed ink that's on a `flash` line or has extra coats, as
  listed.
- If a job can't fit for several reasons, only the first is given: a circle in the ink order, then no
  dryer, then too few stations. Likewise, only one mistake in a job file is reported at a time.
- The refusal for a circle names the skipped inks that it passes through, so that each step can be
  found on an `order` line. It starts at a printed ink, and goes from each printed ink to the next by
  the fewest skipped ones.
- Skipping every ink is reported after any other mistake in the file, but before a circle.
- A job with no inks is a mistake in the file, and so is a second `stations` or `dryers` line, or a
  control character in an ink's name, such as a tab between its words. Repeating a flash, an order,
  a skip or a count of coats is harmless.
- Two different counts of coats for one ink are a mistake, even if one of them is 1. An item of a
  `coats` line that's blank, or that stops after `of`, has the wrong form. Any kind of white space
  may stand between an item's parts.
- Capitals in names are compared by Unicode's default rules, whatever the language. The capitals of
  `ß` are `SS`, so `weiß`, `WEISS` and `weiss` are all one ink, and a ligature such as `ﬁ` likewise
  counts as its letters. `I` only goes with `i`, so the Turkish `kırmızı` and `KIRMIZI` are two inks.
- If a name has several faults, a `<` or a control character is reported first, then a `#`, and then
  a colon.
- A mark that sets the direction of text is reported as a control character, even if it's all of a
  name. A tab with only invisible characters around it is a missing name. So is a list that has only
  invisible characters, even on a line that may be left empty.
- A job file is UTF-8, and may have a byte-order mark and Windows line endings. Any other line
  break inside a line, such as a lone CR, a vertical tab or a form feed, is a mistake, even in a
  comment.
- The revolutions count the last flash too, and a partly used revolution counts as a whole one.
