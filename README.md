# Carousel Press Setup Planner

This command works out how to set up a carousel press, so that a T-shirt job prints in the fewest
revolutions. You describe the job in a short file. It prints a setup sheet, or says why the job can't
fit on your press.

A carousel press carries shirts around a ring, one stop at a time.

- A **station** is one of the places where a shirt stops. For the whole job, it holds a screen that
  prints one ink, holds a dryer, or stands empty.
- A **flash** is a dryer heating the ink until it's dry to the touch. That leaves the shirt too hot to
  print at the next stop, so the station there has to be empty or idle.
- A **revolution** is one trip around the ring. A crowded job takes several, with different stations
  working on each.

## Planning a job

From this folder, build the program and give it a job file:

    stet build
    tmp/main examples/tiger.job

That file asks for five inks, of which two are flashed, with the white base first and black last:

    # A tiger on dark shirts.
    stations: 8
    dryers: 2
    inks: white base, red, gold, navy, black
    flash: white base, gold
    order: white base < red, gold, navy < black

One revolution would take nine stations, so the plan has two:

    2 revolutions, with 5 screens and 1 dryer

    Layout
      1  screen: white base
      2  dryer
      3  empty
      4  screen: red
      5  screen: gold
      6  screen: navy
      7  screen: black
      8  empty

    Revolution 1 (other stations idle)
      1  print white base
      2  flash
      4  print red
      5  print gold

    Revolution 2 (other stations idle)
      2  flash
      6  print navy
      7  print black

The layout says what to put at each station, and the rest of the sheet says which stations work on
each revolution. Stations are numbered in the order that a shirt meets them, and the last is next to
station 1.

If you name no file, or name `-`, the job is read from standard input.

The exit code is 0 for a plan, 1 if the job can't fit, 2 for a mistake in the job file or the command
line, and 3 if the plan couldn't be written. A closed pipe, as after `| head`, ends it with 141.

## The job file

| Line | Meaning |
|-|-|
| `stations: 8` | How many stations the press has. Required. |
| `dryers: 2` | How many flash dryers are available, which may be 0. Required. |
| `inks: a, b, c` | The inks. Each takes one screen. Required. |
| `coats: 2 of a, 3 of b` | How many coats each of these gets, from 1 to 9. Any other ink gets one. |
| `flash: a, b` | The last coat of each is flashed before any other ink is printed, and even if it's last. |
| `order: a < b, c < d` | a goes down before b and c, and both of those before d. |
| `skip: a, b` | These inks are left out of this run. They get no screen, no coats and no flash. |

Lines may come in any order, and there may be several `inks`, `coats`, `flash`, `order` and `skip`
lines. Several `inks` lines make one list, from the top down. An ink can't be given two different
counts of coats. Apart from that, a count of 1 changes nothing, and nor does an empty `skip` line.

Blank lines are ignored, and so are comments, which start with `#`, as in `# 1 press` or
`#flash: red`. But it's a mistake for a line to start with `#` right before a digit, since that could
be the rest of a wrapped list, with an ink such as `#1`.

An ink's name may have spaces, but no comma or `<`. So that a slip doesn't pass for a name, it's also
a mistake in the file to break one of these rules. A digit is 0 to 9.

- A colon in a name needs a digit right before it and right after it, as in `mix 3:1`. That catches
  two lines run together, as in `inks: white, red flash: white`.
- A `#` in a name needs a digit right after it, as in `Blue #2`. That catches a note at the end of a
  line, as in `inks: white, red # top`.
- An ink is listed only once. Two names are one ink if they differ only in capitals, in whether an
  accent was typed as one character or two, or in the amount or kind of white space between words.
  `rose` and `rosé` are two inks.
- Invisible characters don't tell two names apart either, and a name with nothing but those and white
  space is missing. They're the ones that Unicode calls default ignorable, such as zero-width spaces,
  soft hyphens and byte-order marks. Otherwise a name may have them, except for the marks that set
  the direction of text, which are refused as control characters.
- `coats`, `flash`, `order` and `skip` lines spell a name exactly as it's listed, which is how the
  sheet shows it.

No rule can catch every slip: `red #2 mesh` is still a name, and `grey` and `gray` are still two inks.
There are other limits too:

- A line that's run into the end of a comment line is ignored with it.
- A file that's cut short can pass for a whole one.
- Only a plain comma separates names, and it always does, even in `2,5%`. Only a plain colon counts as
  a colon.
- An `order` line is one chain, even `a < b, c < d`, so separate orders need separate lines.

## Coats

To print, flash and print again from one screen, give the ink more coats, as examples/coats.job does:

    # White goes down twice, from one screen.
    stations: 7
    dryers: 1
    inks: white base, red, gold, navy, black
    coats: 2 of white base
    flash: white base
    order: white base < red, gold, navy < black

The shirt goes around again for the second coat:

    2 revolutions, with 5 screens and 1 dryer

    Layout
      1  screen: white base
      2  dryer
      3  empty
      4  screen: red
      5  screen: gold
      6  screen: navy
      7  screen: black

    Revolution 1 (other stations idle)
      1  print white base (coat 1 of 2)
      2  flash

    Revolution 2 (other stations idle)
      1  print white base (coat 2 of 2)
      2  flash
      4  print red
      5  print gold
      6  print navy
      7  print black

- An ink's coats go down in a row, with no other ink between them, so `white < red` puts red after
  white's last coat. An ink that has to come back after another, such as a highlight white, is still
  listed as two inks, which take two screens.
- Each coat but the last is flashed, so extra coats need a dryer and a station for it. The last coat
  is only flashed if the ink is on a `flash` line.
- If there's no station to spare, some screen stands right after the dryer. If its ink has several
  coats, a shirt goes right around to cool between them. That revolution counts, and is shown as
  `Revolution 2 (all stations idle)`.

## Skipping an ink

To leave inks out of one run, add a line, and comment it out afterward. With
`skip: white base, gold` added to examples/tiger.job, the sheet starts:

    1 revolution, with 3 screens and 0 dryers
    Skipped: white base, gold

    Layout
        1  screen: red
        2  screen: navy
        3  screen: black
      4-8  empty

- A skipped ink stays on its `inks` line, and other lines may still name it. The inks that are left
  are planned as usual, and only they count in the first line and in a refusal for dryers or stations.
- An order holds through a skipped ink: with `a < b < c` and b skipped, a still goes down before c.
  The same goes for `a < b` and `b < c` on two lines.
- A skipped ink's flash goes with it, even if that leaves wet ink under the next.
- A circle in the order is refused if it has an ink that's printed, and not if all of its inks are
  skipped.
- Skipping every ink is a mistake in the file.

## How it chooses

There's no search: the fewest revolutions can be counted, as src/budget.stet, src/coats.stet and
src/one_dryer.stet explain, so even a job with thousands of inks is planned at once, apart from those
under "Large jobs" below. Among the plans that tie:

1. Inks go down as they're listed, except that those which an ink has to follow are pulled ahead of
   it, and go down by the same rule. This usual order only changes if another saves a revolution:
   - The last listed ink that's on a `flash` line, and that no ink has to follow, is moved to the end.
   - On a full press, with just one station more than there are inks, the job also has to start with
     an ink that has the fewest coats of any, and that needn't follow another. The earliest such ink
     is moved to the start, not counting the one that's moved to the end. If there's no other, that
     one starts, and the last listed of the other inks that could end the job does so.
2. For that order, the plan uses the fewest dryers.
3. Stations that aren't needed are left empty at the end of the ring.

If the inks leave their usual order, the sheet names each of them once, as they go down. That comes
under its first line, or under `Skipped:` if that's there:

    1 revolution, with 5 screens and 1 dryer
    Reordered for fewer revolutions: red, gold, navy, black, white base

To keep a base underneath, give it an `order` line.

## Large jobs

Three groups of 2,000 inks with `order: A < S < B` are planned in about 0.2 seconds, with S skipped or
not. Two shapes of job are slower:

- **An order between two very large groups** takes time and memory for every pair of their inks, also
  if it holds through skipped inks. Two groups of 10,000 take about 2 seconds and 1.6 GB, and up to
  twice that in a job that skips an ink.
- **Thousands of printed inks that each come right after a different set of skipped inks.** The
  orders that lead to a set, through other skipped inks, are traced once for each such set. So if
  each ink of B also follows a skipped ink of its own, the job above takes about a minute. A chain of
  10,000 skipped inks, each with its own printed ink on top, takes about 2 seconds, and that grows
  with the square of its length.

## How sure it is

`stet prove --thorough` checks the proofs, and `stet test --thorough --scripts` runs the tests. The
proofs trust Stet's own libraries.

### Proved

- **Reading.** An accepted file loses no ink, flash, order or skip, nor a count of coats once that's
  read. Only a `skip` line skips an ink. No name is blank, and no line starts with `#` and a digit.
  Every name has passed the checks for a stray colon, a stray `#` and a repeat.
- **Skipping.** Just the skipped inks are left out, and the sheet names them. The others keep their
  coats, flashes and orders, even through skipped inks, and gain none.
- **The plan keeps the rules,** for the job as it was read:
  - Each ink gets exactly its coats, in a row and from one screen, after the inks that it has to follow.
  - Just the coats that need a flash get one, at the next dryer and before anything else is printed.
  - Nothing is printed at the stop right after a flash.
  - Each station holds one thing, and the press has enough stations and dryers.
- **The plan is the best.** None that keeps those rules takes fewer revolutions, or prints the same
  order as quickly with fewer dryers. The inks leave their usual order, and the sheet has a
  `Reordered` line, just if that saves a revolution.
- **A refusal is right.** No plan keeps those rules, and the reason is true.
- **Planning always ends,** and neither it nor wording a sheet can crash, unless memory runs out or
  the job has 2^63 orders.

### Only tested

- The rest of reading is only tested: that good files are accepted and mistakes are reported without
  a crash, that numbers and the order of the list are read correctly, that nothing is added, and that
  no line hides behind a stray line break. So is what the checks on names count as stray or repeated.
- The rest of what's printed is only tested, as are the exit codes. No proof says that the sheet
  matches the plan, but tests follow generated sheets stop by stop.
- The remaining choices are only tested: which inks are moved, where spare stations go, and which of
  several reasons is given.
- Small jobs are compared with a search of every layout, to test that the proved rules are SPEC.md's.
  Scripts try jobs of 100,000 inks, and time the skipping of large groups.
