# running-days

Turns the exact dates on which each train runs into a short footnote that a passenger can understand.
Trains with the same dates share a symbol. Python's `calendar` supplies the weekdays and month lengths.

Building it needs Python 3.11 or later and a C compiler. Keep tmp/main.foreign beside the program.

    stet build
    tmp/main examples/2027.txt

That prints:

    IC 1521      A  Runs daily
    IC 1523      B  Runs Mon–Fri; not on public holidays
    SPR 5412     C  Runs Sat & Sun in Apr–Sep; not 12 Jun
    SPR 7630     D  Runs Mon–Fri; not on public holidays; not during school holidays
    IC 1525      B  Runs Mon–Fri; not on public holidays
    Extra 28001  E  Runs 27 Apr, 5 May

    Valid 13 Dec 2026–11 Dec 2027. Ranges include both ends.
    Where two parts of a footnote disagree, the later one holds.
    public holidays: 25–26 Dec 2026, 1 Jan, 28–29 Mar, 27 Apr, 6, 16–17 May
    school holidays: 19 Dec 2026–3 Jan, 20–28 Feb, 24 Apr–2 May, 17 Jul–29 Aug, 16–24 Oct

With no file, or with `-`, it reads standard input. It exits with 1 if it can't use the input, and
says why, with 2 for a wrong option or a file that can't be read, and with 3 if output was lost.

## The planners' file

    # A line like this is a comment.
    period: 2026-12-13..2027-12-11
    holidays school holidays: 2026-12-19..2027-01-03 2027-02-20..2027-02-28
    train IC 1521: 2027-01-04 2027-01-05
      2027-01-11..2027-01-15

The period comes first, and lasts up to 53 weeks. Dates and ranges are separated by spaces or commas,
in any order, and may go on over the following lines. Each `holidays` line names a set of days that
footnotes may mention. The Dutch `public holidays` are built in, unless you give a set of that name.

## How a wording is chosen

It tries weekly patterns, seasons and holiday sets, and adds to each the exceptions that make it exact.
A wording scores 1 for each character, and 5 for each date, range or holiday set after a "not" or an
"also". The lowest score found wins, though a better wording may exist. Six thousand likely trains take
about 4 seconds, and as many with random dates take about 16.

## How sure it is

**Proved,** of the trains as they were read and the rows that are made for them:
- Every train gets one row, in order.
- Two trains have the same symbol exactly when they have the same dates, and exactly when they have the
  same footnote.
- The weekdays, ranges and exceptions chosen for a footnote add up to exactly its train's dates.
- A footnote never scores worse than the list of its dates. Working out a score, and that the list is
  written plainly, are only tested.

**Checked on every run,** which stops with nothing printed if a check fails:
- Each footnote's words are read back, and give exactly its train's dates. It's proved that no row can
  skip this check. The reader itself is only tested.
- Python's weekdays and month lengths agree with Stet's own.

**Only tested:** reading the planners' file, laying out the period's days, the public holidays, how good
the wordings are, and printing the rows and the key. test/passenger.py reads a page of 6,000 trains
back with a separate reader, and checks the dates, symbols and scores.
