# Reviews

The owner has decided all ten points below. Points 4, 6, 7 and 9 were fixed, and the rest stay as
they are.

## 2027-01-06, at b386363

**No bug found.**

### What was tried
- 20,000 random jobs of up to 16 inks went through the built program, with groups, chains, coats,
  skips, shuffled lines, and names such as `dryer` and `2 of white`. A separate script followed each
  sheet stop by stop, and checked each refusal against its job. About 7,900 of the plans were small
  enough to compare with a search of every layout and order, and none could be beaten.
- 10,000 more were checked against README.md's rules for which ink is moved in a tie, and for where
  the spare stations go.
- About 90 odd files: slips on each kind of line, stray line breaks, unusual Unicode, counts up to
  2^63, a job given twice, and a sheet piped back in. Also a link, a folder, a full disk, closed input
  and output, and examples/tiger.job cut short at every byte.

### For the owner to decide
All but the last give a sheet with exit code 0 and no warning. Each job also has `stations: 6` and
`dryers: 1`, unless it says otherwise.

1. **A line that's run into a comment is lost.** With `inks: white, red` and
   `# dark shirts flash: white`, red is printed on wet white. A `skip:` is lost in the same way.
   README.md names this gap. It's hard to tell from a line that was commented out on purpose.
2. **A file that's cut short can pass for a whole one.** examples/tiger.job, cut after
   `flash: white base`, gives a one-revolution sheet that never flashes gold. Nothing marks the end of
   a job file.
3. **Some slips still pass for a name.** `inks: white, red #2 coats` gives one coat of an ink called
   `red #2 coats`, and `grey, gray` takes two screens, as README.md warns. Likewise `white; red`, or
   `white，red` with a full-width comma, is one ink on one screen. These do show on the sheet.
4. **An invisible character makes a second ink.** Take `inks: white, white, red`, with a zero-width
   space (U+200B) pasted after the second white, and add `skip: white`. The sheet says both
   `Skipped: white` and `print white`. A soft hyphen or a byte-order mark in a name also makes a second
   ink, and a zero-width space alone gets a screen with a blank name. No rule forbids these.
5. **A skipped ink's order stays, but its flash goes.** Both are as documented.
   - With `inks: white, red, black`, `order: white < red < black`, `flash: red` and `skip: red`, black
     goes straight onto wet white, though the full job had a flash between them.
   - With `stations: 3`, `flash: white`, `order: white < red`, `order: red < black` and `skip: red`,
     the same inks take 2 revolutions. Deleting red's lines by hand gives 1, with black first. This is
     the first open question in NOTES.md.
6. **Skipping a large group is slow,** though README.md says that a job with thousands of inks is
   planned at once. Take three groups of N inks, with `order: A < S < B`, all of S skipped, and enough
   stations. N = 100 takes under 0.1 s, 1,000 takes 4 s, and 2,000 takes 38 s, against 0.2 s without
   the `skip` line. No real press has that many stations, so this isn't counted as a bug.

## 2027-01-06, a second review, at 8136328

**No bug found.** This one looked where the first didn't, and left README.md's proved list alone.

### What was tried
- **Old answers** (rules 10 and 12 in NOTES.md). The program was also built as it was before coats
  (3ff0730) and before skips (c59f134). 5,000 random jobs for each gave the same output and exit code
  as today, also with an empty `skip` line, and for the older one with counts of 1.
- **Typing slips.** 40,000 job files had one to three characters dropped, added or changed. A separate
  reader, written for this review, agreed on which were mistakes and on the line that was named. The
  other 3,200 got a sheet or a refusal that was right for the job as that reader saw it.
- **Larger jobs.** 5,000 with 17 to 70 inks, and with coats and skips, had their sheets followed stop
  by stop, or their refusals checked.
- **One change at a time,** to about 5,000 jobs. One more station, dryer or skip never cost a
  revolution, one more flash never saved one, and shuffling the list of inks never changed the count.
- **Names.** Each letter, mark, digit and symbol of Unicode 14 was put in a name. Apart from the
  characters that README.md rules out, only the 12 marks that set the direction of text were refused,
  as control characters. The rest came back unchanged. For 22,800 pairs of spellings, "listed twice"
  agreed with Python's rules for capitals and accents.
- **The command line and its streams.** About 40 odd file names and arguments, `..` after a link, and
  files in UTF-16, UTF-32 and Latin-1. Also a job typed at a terminal or interrupted there, pipes that
  don't block, a named pipe, a 200 s stall in the input or the output, and a limit on the output's size.

### For the owner to decide
These are besides the six above. Each follows README.md. Each job also has `stations: 6` and
`dryers: 1`, unless it says otherwise.

7. **A wrapped line is lost if it starts with an ink such as `#1`.** With `inks: #1, #2`, and `flash:`
   with `#1` on the line below it, the sheet prints #2 on wet #1, with no warning. `#1` is a good name,
   but there it starts a comment. With `white` in its place, the line is pointed out as a mistake.
8. **Two orders on one line are read as one chain.** Take `stations: 5`,
   `inks: white, red, gold, black` and `flash: red`. `order: white < red, gold < black` also puts red
   under black, and takes 2 revolutions, where `white < red` and `gold < black` on two lines take 1.
   `order: white < red, white < black` is refused as the circle `white < white`.
9. **A base with no `order` line can go on top.** With `stations: 3`, `inks: white base, red` and
   `flash: white base`, red is printed first, since that saves a revolution. The sheet doesn't point
   out that the listed order was changed.
10. **Two more slips pass for names,** like those in 3. `inks: white, tint 2,5%` takes three screens.
    `inks: white, red flash：white`, with a full-width colon, gets past the rule for lines that are run
    together, and white isn't flashed. Both show on the sheet.
