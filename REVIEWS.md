# Reviews

## 2027-01-06, at b386363

**No bug found.**

### What was tried
- 20,000 random jobs of up to 16 inks went through the built program, with groups, chains, coats,
  skips, shuffled lines, and names such as `dryer` and `2 of white`. A separate script followed each
  sheet stop by stop, and checked each refusal against its job. About 7,900 of the plans were small
  enough to compare with a search of every layout and order, and none could be beaten.
- 10,000 more were checked against README.md's rules for which ink is moved in a tie, and for where
  the spare stations go.
- About 90 odd files: slips on each kind of line, stray line breaks, unusual Unicode, counts up to
  2^63, a job given twice, and a sheet piped back in. Also a link, a folder, a full disk, closed input
  and output, and examples/tiger.job cut short at every byte.

### For the owner to decide
All but the last give a sheet with exit code 0 and no warning. Each job also has `stations: 6` and
`dryers: 1`, unless it says otherwise.

1. **A line that's run into a comment is lost.** With `inks: white, red` and
   `# dark shirts flash: white`, red is printed on wet white. A `skip:` is lost in the same way.
   README.md names this gap. It's hard to tell from a line that was commented out on purpose.
2. **A file that's cut short can pass for a whole one.** examples/tiger.job, cut after
   `flash: white base`, gives a one-revolution sheet that never flashes gold. Nothing marks the end of
   a job file.
3. **Some slips still pass for a name.** `inks: white, red #2 coats` gives one coat of an ink called
   `red #2 coats`, and `grey, gray` takes two screens, as README.md warns. Likewise `white; red`, or
   `white，red` with a full-width comma, is one ink on one screen. These do show on the sheet.
4. **An invisible character makes a second ink.** Take `inks: white, white, red`, with a zero-width
   space (U+200B) pasted after the second white, and add `skip: white`. The sheet says both
   `Skipped: white` and `print white`. A soft hyphen or a byte-order mark in a name also makes a second
   ink, and a zero-width space alone gets a screen with a blank name. No rule forbids these.
5. **A skipped ink's order stays, but its flash goes.** Both are as documented.
   - With `inks: white, red, black`, `order: white < red < black`, `flash: red` and `skip: red`, black
     goes straight onto wet white, though the full job had a flash between them.
   - With `stations: 3`, `flash: white`, `order: white < red`, `order: red < black` and `skip: red`,
     the same inks take 2 revolutions. Deleting red's lines by hand gives 1, with black first. This is
     the first open question in NOTES.md.
6. **Skipping a large group is slow,** though README.md says that a job with thousands of inks is
   planned at once. Take three groups of N inks, with `order: A < S < B`, all of S skipped, and enough
   stations. N = 100 takes under 0.1 s, 1,000 takes 4 s, and 2,000 takes 38 s, against 0.2 s without
   the `skip` line. No real press has that many stations, so this isn't counted as a bug.
