# Carousel Press Setup Planner

Arranges screens, dryers and cooling gaps around a rotary shirt press, so that a job prints in the
fewest revolutions. It prints one fixed layout and the stations that work on each revolution, or
says why the job can't fit.

Build it with `stet build`, and give it a job file, by name or on standard input:

    tmp/main examples/tiger.job

That file is:

    # A tiger on dark shirts.
    stations: 8
    dryers: 2
    inks: white base, red, gold, navy, black
    flash: white base, gold
    order: white base < red, gold, navy < black

One revolution would take nine stations, so the plan has two:

    2 revolutions, with 5 screens and 1 dryer

    Layout
      1  screen: white base
      2  dryer
      3  empty
      4  screen: red
      5  screen: gold
      6  screen: navy
      7  screen: black
      8  empty

    Revolution 1 (other stations idle)
      1  print white base
      2  flash
      4  print red
      5  print gold

    Revolution 2 (other stations idle)
      2  flash
      6  print navy
      7  print black

Stations are numbered in the order that a shirt meets them, and the last is next to station 1.

The exit code is 0 for a plan, 1 if the job can't fit, 2 for a mistake in the job file or the command
line, and 3 if the plan couldn't be written. A closed pipe, as after `| head`, ends it with 141.

## The job file

| Line | Meaning |
|-|-|
| `stations: 8` | How many stations the press has. Required. |
| `dryers: 2` | How many flash dryers are available, which may be 0. Required. |
| `inks: a, b, c` | The inks. Each takes one screen. Required. |
| `coats: 2 of a, 3 of b` | How many coats each of these gets, from 1 to 9. Any other ink gets one. |
| `flash: a, b` | The last coat of each is flashed before any other ink is printed, and even if it's last. |
| `order: a < b, c < d` | a goes down before b and c, and both of those before d. |
| `skip: a, b` | These inks are left out of this run. They get no screen, no coats and no flash. |

Lines may come in any order, and there may be several `inks`, `coats`, `flash`, `order` and `skip`
lines. Several `inks` lines make one list, from the top down. An ink can't be given two different
counts of coats. Apart from that, a count of 1 changes nothing, and nor does an empty `skip` line.

Blank lines are ignored, and so are comments, which start with `#`, as in `# 1 press` or
`#flash: red`. But it's a mistake for a line to start with `#` right before a digit, since that could
be the rest of a wrapped list, with an ink such as `#1`.

An ink's name may have spaces, but no comma or `<`. So that a slip doesn't pass for a name, it's also
a mistake in the file to break one of these rules. A digit is 0 to 9.

- A colon in a name needs a digit right before it and right after it, as in `mix 3:1`. That catches
  two lines run together, as in `inks: white, red flash: white`.
- A `#` in a name needs a digit right after it, as in `Blue #2`. That catches a note at the end of a
  line, as in `inks: white, red # top`.
- An ink is listed only once. Two names are one ink if they differ only in capitals, in whether an
  accent was typed as one character or two, or in the amount or kind of white space between words.
  `rose` and `rosé` are two inks.
- Invisible characters don't tell two names apart either, and a name with nothing but those and white
  space is missing. They're the ones that Unicode calls default ignorable, such as zero-width spaces,
  soft hyphens and byte-order marks. Otherwise a name may have them, except for the marks that set
  the direction of text, which are refused as control characters.
- `coats`, `flash`, `order` and `skip` lines spell a name exactly as it's listed, which is how the
  sheet shows it.

No rule can catch every slip: `red #2 mesh` is still a name, and `grey` and `gray` are still two inks.
There are other limits too:

- A line that's run into the end of a comment line is ignored with it.
- A file that's cut short can pass for a whole one.
- Only a plain comma separates names, and it always does, even in `2,5%`. Only a plain colon counts as
  a colon.
- An `order` line is one chain, even `a < b, c < d`, so separate orders need separate lines.

## Coats

To print, flash and print again from one screen, give the ink more coats, as examples/coats.job does:

    # White goes down twice, from one screen.
    stations: 7
    dryers: 1
    inks: white base, red, gold, navy, black
    coats: 2 of white base
    flash: white base
    order: white base < red, gold, navy < black

The shirt goes around again for the second coat:

    2 revolutions, with 5 screens and 1 dryer

    Layout
      1  screen: white base
      2  dryer
      3  empty
      4  screen: red
      5  screen: gold
      6  screen: navy
      7  screen: black

    Revolution 1 (other stations idle)
      1  print white base (coat 1 of 2)
      2  flash

    Revolution 2 (other stations idle)
      1  print white base (coat 2 of 2)
      2  flash
      4  print red
      5  print gold
      6  print navy
      7  print black

- An ink's coats go down in a row, with no other ink between them, so `white < red` puts red after
  white's last coat. An ink that has to come back after another, such as a highlight white, is still
  listed as two inks, which take two screens.
- Each coat but the last is flashed, so extra coats need a dryer and a station for it. The last coat
  is only flashed if the ink is on a `flash` line.
- If there's no station to spare, some screen stands right after the dryer. If its ink has several
  coats, a shirt goes right around to cool between them. That revolution counts, and is shown as
  `Revolution 2 (all stations idle)`.

## Skipping an ink

To leave inks out of one run, add a line, and comment it out afterward. With
`skip: white base, gold` added to examples/tiger.job, the sheet starts:

    1 revolution, with 3 screens and 0 dryers
    Skipped: white base, gold

    Layout
        1  screen: red
        2  screen: navy
        3  screen: black
      4-8  empty

- A skipped ink stays on its `inks` line, and other lines may still name it. The inks that are left
  are planned as usual, and only they count in the first line and in a refusal for dryers or stations.
- An order holds through a skipped ink: with `a < b < c` and b skipped, a still goes down before c.
  The same goes for `a < b` and `b < c` on two lines.
- A skipped ink's flash goes with it, even if that leaves wet ink under the next.
- A circle in the order is refused if it has an ink that's printed, and not if all of its inks are
  skipped.
- Skipping every ink is a mistake in the file.

## How it chooses

There's no search: the fewest revolutions can be counted, as src/budget.stet, src/coats.stet and
src/one_dryer.stet explain, so even a job with thousands of inks is planned at once, apart from those
under "Large jobs" below. Among the plans that tie:

1. Inks go down as they're listed, except that those which an ink has to follow are pulled ahead of
   it, and go down by the same rule. This usual order only changes if another saves a revolution:
   - The last listed ink that's on a `flash` line, and that no ink has to follow, is moved to the end.
   - On a full press, with just one station more than there are inks, the job also has to start with
     an ink that has the fewest coats of any, and that needn't follow another. The earliest such ink
     is moved to the start, not counting the one that's moved to the end. If there's no other, that
     one starts, and the last listed of the other inks that could end the job does so.
2. For that order, the plan uses the fewest dryers.
3. Stations that aren't needed are left empty at the end of the ring.

If the inks leave their usual order, the sheet names each of them once, as they go down. That comes
under its first line, or under `Skipped:` if that's there:

    1 revolution, with 5 screens and 1 dryer
    Reordered for fewer revolutions: red, gold, navy, black, white base

To keep a base underneath, give it an `order` line.

## Large jobs

Three groups of 2,000 inks with `order: A < S < B` are planned in about 0.2 seconds, with S skipped or
not. Two shapes of job are slower:

- **An order between two very large groups** takes time and memory for every pair of their inks, also
  if it holds through skipped inks. Two groups of 10,000 take about 2 seconds and 1.6 GB, and up to
  twice that in a job that skips an ink.
- **Thousands of printed inks that each come right after a different set of skipped inks.** The
  orders that lead to a set, through other skipped inks, are traced once for each such set. So if
  each ink of B also follows a skipped ink of its own, the job above takes about a minute. A chain of
  10,000 skipped inks, each with its own printed ink on top, takes about 2 seconds, and that grows
  with the square of its length.

## How sure it is

The command reads the job, works out a plan or a refusal, and prints it. The planning is proved, for
the job as it was read. The reading is partly proved. The printing is only tested, except where this
list says otherwise, so no proof says that the sheet's stations and steps match the plan.

**Proved,** about any job file that's accepted:
- No ink, flash, order or skip outside a comment is lost. That no ink, flash or order is added, and
  that the station and dryer counts are read correctly, is only tested.
- An ink is skipped only if a `skip` line names it, so every other listed ink is in the plan.
- No line starts with `#` and a digit, so no such line is taken for a comment.
- An ink on a `coats` line gets the count that's read there. Reading `2 of white` as a count and a
  name is only tested.
- No name has a stray colon or `#`, and no ink is listed twice. Which colons and `#`s are stray, and
  which spellings count as one ink, with invisible characters or without, is only tested.
- Every name has a character that's neither invisible nor white space.

**Proved,** about skipping:
- Just the skipped inks are left out of the plan. The press stays the same, and the other inks keep
  their coats, their flashes and their order in the list.
- One printed ink has to follow another only if the job says so, directly or through skipped inks,
  and no such order is lost.
- If nothing is skipped, the job is planned just as it was read.
- If any ink is skipped, the sheet has a `Skipped:` line that names all of them and no others.

**Proved,** about the plan for the inks that are left:
- It keeps these rules:
  - Every ink gets exactly its coats, in a row and from one screen, after the last coats of the inks
    that have to go before it.
  - No coat lands on an earlier coat of the same ink until that has been flashed and has cooled.
  - An ink on a `flash` line is flashed after its last coat, before any other ink is printed. No
    other ink's last coat is flashed.
  - Nothing is printed at the stop right after a flash, even across revolutions.
  - Each station holds one thing, and the plan uses no more stations or dryers than the press has.
- No plan that keeps those rules takes fewer revolutions.
- Every flash is at the first dryer that the shirt meets after the print.
- The inks go down as they're listed, with those that an ink has to follow pulled ahead of it, unless
  another order saves a revolution.
- The sheet has a `Reordered` line above its layout just if every plan in that usual order takes more
  revolutions. The line's words and names are only tested.
- No plan prints the same order as quickly with fewer dryers.
- A job is only refused as not fitting if no plan keeps those rules, and the reason is true: the ink
  order goes in a circle, there's no dryer for a flash, or there are too few stations.
- Once the file is read, there's always a plan or a refusal, and wording a plan's sheet can't crash,
  unless memory runs out or the job has 2^63 orders. That reading the file and wording a refusal
  don't crash is only tested.

The proofs trust Stet's own libraries, such as those that split and trim the file's text.

**Checked on every run** as well: the plan is tested against its five rules above before it's printed.
That check is proved to pass, so it only matters to a build that was made without the proofs.

**Only tested.**
- The rest of reading a job file: that a good file is accepted, its station and dryer counts, the
  order of its list of inks, that nothing is added to the job, such as coats or a flash for an ink
  that isn't given any, and the mistakes that are reported. Files are generated with groups, chains,
  coats, skips, odd names and lines in any order.
- That the rules for names catch the slips above, and allow other names. Generated files have lines
  run together, wrapped lists, notes at the ends of lines, and inks typed with any capitals, accents,
  spaces and invisible characters.
- That no line is hidden behind a stray line break, since the proof only ends a line at LF or CR LF.
  Each of Unicode's other line breaks is tried in generated files.
- That the rules are SPEC.md's, and that an extra flash never helps: small jobs, with coats and
  without, are compared with a search of every layout.
- Which inks are moved to save a revolution, that spare stations are at the end, which reason is
  given if there are several, and that moving `order` lines or adding counts of 1 changes nothing.
  These use generated jobs.
- That the `Skipped:` line comes second, names each ink once and as listed, and is absent if nothing
  is skipped.
- That an empty `skip` line changes nothing, and which skipped inks a circle is shown to pass through.
  Generated jobs that skip inks are also compared with files that never had those inks.
- The words that are printed. For generated jobs, a test follows the sheet stop by stop, checks the
  counts in its first line and the inks in its `Reordered` line, and checks each refusal's message
  against the job.
- The exit codes, jobs of 100,000 inks, with one coat each or nine, and that skipping a group of 2,000
  is quick.
