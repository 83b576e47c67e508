# running-days

Turns the exact dates on which each train runs into a short footnote that a passenger can understand.
Trains with the same dates share a symbol. Python's `calendar` supplies the weekdays and month lengths.

Building it needs Python 3.11 or later and a C compiler. Keep tmp/main.foreign beside the program.

    stet build
    tmp/main examples/2027.txt

That prints:

    IC 1521      A  Runs daily
    IC 1523      B  Runs Mon–Fri; not on public holidays
    SPR 5412     C  Runs Sat & Sun in Apr–Sep; not 12 Jun
    SPR 7630     D  Runs Mon–Fri; not on public holidays; not during school holidays
    IC 1525      B  Runs Mon–Fri; not on public holidays
    Extra 28001  E  Runs 27 Apr, 5 May

    Valid 13 Dec 2026–11 Dec 2027. Ranges include both ends.
    Where two parts of a footnote disagree, the later one holds.
    public holidays: 25–26 Dec 2026, 1 Jan, 28–29 Mar, 27 Apr, 6, 16–17 May
    school holidays: 19 Dec 2026–3 Jan, 20–28 Feb, 24 Apr–2 May, 17 Jul–29 Aug, 16–24 Oct

With no file, or with `-`, it reads standard input. It exits with 1 if it can't use the input, and
says why, with 2 for a wrong option or a file that can't be read, and with 3 if output was lost.

## The planners' file

    # A line like this is a comment.
    period: 2026-12-13..2027-12-11
    holidays school holidays: 2026-12-19..2027-01-03 2027-02-20..2027-02-28
    train IC 1521: 2027-01-04 2027-01-05
      2027-01-11..2027-01-15

The period comes first, and lasts up to 53 weeks. Dates and ranges are separated by spaces or commas,
in any order, and may go on over the following lines. Each `holidays` line names a set of days that
footnotes may mention. The Dutch `public holidays` are built in, unless you give a set of that name.
A holiday set's name can't have two spaces in a row inside it, since those separate the page's columns.
A train's name can.

A name may have a colon only in a time, which is one or two digits, a colon and two digits, with no digit
on either side, as in 8:15 or 25:10. So a second heading, or a remark with a colon, after a heading's colon
is a mistake. So is a date such as 2027-04-27 in a name, since a colon may be missing before it. The old page
of a later edition may still have such names.

A comment needs a line of its own. One that has a colon anywhere in it may be a heading, so the file is
refused if there are dates on the lines below it, up to the next heading. To take a train out, comment
out all its lines.

Some mistakes can't be caught:
- A file needs no closing line, so one that's cut short after a date looks whole.
- Dates whose heading was deleted, or lost its colon in a comment, go to the heading above.
- `train 12:52 weeks except: 2027-01-05` passes for a name with a time, and that train runs on 5 January.
- The planners answer for a holiday set's name being a fair one. A set of days in July that's called
  "Christmas" is printed under that name.

## Names that a footnote avoids

Nobody would look "Runs on weekeinden" up in the key. So a footnote doesn't name a holiday set whose name has
only numbers and words from this list, and gives its dates another way. Case and punctuation don't count.

These words are on the list, and so is any start of one that has three letters or more, such as "Thurs",
"week" or "vrij":

    mondays tuesdays wednesdays thursdays fridays saturdays sundays daily weekdays weekends
    january february march april may june july august september october november december
    maandagen dinsdagen woensdagen donderdagen vrijdagen zaterdagen zondagen dagelijks weekenden
    maandags dinsdags woensdags donderdags vrijdags zaterdags zondags weekdagen weekeinden
    januari februari maart mrt mei juni juli augustus oktober

These are on it only in full:

    and every from in of the to until up st nd rd th
    mo tu we fr sa su mons weds thus fris sats suns
    first second third fourth fifth sixth seventh eighth ninth tenth eleventh twelfth thirteenth
    fourteenth fifteenth sixteenth seventeenth eighteenth nineteenth twentieth twenty thirtieth thirty
    en t m tot van vanaf ma di wo do vr za zo s e de ste

The planners answer for any other name, such as "Sundays only", which is printed as given.

## Later editions

Given a page that it printed earlier, it prints the next edition:

    tmp/main examples/2027.txt > first.txt
    tmp/main --previous first.txt examples/2027-revised.txt

That prints:

    Extra 28003  F  Runs 3, 10 Jul
    IC 1521      A  Runs daily
    Extra 28001  G  Runs 27 Apr, 12–13 Jun

    Edition 2. Valid 13 Dec 2026–11 Dec 2027. Ranges include both ends.
    Where two parts of a footnote disagree, the later one holds.

    Changes since edition 1:
    Extra 28003: new, F
    Extra 28001: E is now G; gains 12–13 Jun; loses 5 May
    IC 1523: withdrawn, was B
    SPR 5412: withdrawn, was C
    SPR 7630: withdrawn, was D
    IC 1525: withdrawn, was B
    Symbols no longer in use: B, C, D, E

A symbol stands for the dates that its footnote gives with the old page's own key, and every train with
just those dates gets it again. Other dates get new symbols, after the highest so far. A symbol that no
train has any more is never used again. Trains are matched by name, and one whose dates are the same
isn't listed, even if its wording has changed.

The last line lists the symbols that this edition drops, which a row of the old page has and no row of the
new one has, or says "none". Those that earlier editions dropped are left off, with one exception. While no
row has the highest symbol so far, it stays at the end of that line, since the next edition would otherwise
give it to other dates. Don't take it off by hand. Pages that list every symbol ever dropped still serve as
the old page.

The old page is refused, with exit code 1, if it's for another period, is cut short, isn't such a page,
has a footnote that its key doesn't explain, or disagrees with itself about a train or a symbol. Its lines
may end in CR LF. Its changes have to agree with its rows, or the message gives the line of the change:
- A new or changed train has a row, with the symbol that the change gives it. That row's dates have all its
  gains and none of its losses.
- A withdrawn train has no row, and no train is listed twice.
- The symbol that a changed or withdrawn train had is in a row or on the last line.

There are two limits:
- Pages have no checksum, so a lost row or an edited key goes unseen unless the page contradicts itself in
  one of those ways. A symbol may then go to other dates.
- Two editions made from the same page know nothing of each other, so they may give one symbol to
  different dates. Always go on from the latest.

## How a wording is chosen

It tries weekly patterns, seasons and holiday sets, and adds to each the exceptions that make it exact.
Where weekdays are followed by more than one date or range, those go in brackets, as in
"Runs Saturdays (in Jan, 6 Mar–3 Apr)" or "not Sat & Sun (in Feb, in Oct)". There are none around a holiday
set, after "daily", in a part without weekdays, or in the key.

A wording scores 1 for each character, brackets included, and 5 for each date, range, weekly pattern or
holiday set after a "not" or an "also". The lowest score found wins, though a better wording may exist.

Where a train has one weekly pattern in a season, and another in a later season or on one holiday set that
may be named, its footnote scores no worse than saying just that, as in "Runs Mon–Fri in Jan–Apr; also
Mon–Thu in Jul–Sep". The earlier season comes first. A season here lasts a week or more, and is whole months
or goes from one running day to another. That doesn't cover seasons that overlap, and NOTES.md gives
its one exception.

Six thousand likely trains take 4 to 12 seconds, depending on the machine, and trains with random dates
take a few times as long.

## How sure it is

**Proved,** once the planners' file has been split into entries. An entry is a heading with the dates and
ranges under it. Splitting the file, and reading its period, are only tested, apart from the first rule here.
- No line with a colon, even a comment, comes between a heading and any of its dates. The proof goes by the
  line numbers that the program notes for them, which are only tested.
- In a file that's accepted, each train's entry gives one train, with its name and just its dates, and
  none of those is outside the period.
- Each holiday set in the file has just those of its dates that are in the period. Its name never has two
  spaces in a row.
- No train or holiday set has a date such as 2027-04-27 in its name.
- The period has each of its dates once, with its real weekday.
- Every train gets one row, in order.
- Two trains have the same symbol exactly when they have the same dates, and exactly when they have the
  same footnote.
- The weekdays, ranges and exceptions chosen for a footnote add up to exactly its train's dates. That its
  words say the same is checked on every run (see below).
- A footnote never scores worse than the plain list of its dates, such as "Runs 1, 8 May, 2 Jun".
- Each holiday set that's chosen for a footnote is in the key once, and no other set is.
- A run that succeeds prints every row in full, and the key's holiday sets. A later edition also prints each
  change, or "No train has changed.", and the symbols no longer in use. The only other lines are the blank
  ones, the two above the key and the heading of the changes. What those say, including the period and the
  edition's number, is only tested.
- A file that's refused prints no page. Apart from `--help`, the exit code is 0 only if the page was printed.

**Proved of later editions,** once the old page has been read. Reading it is only tested. The rules about
several editions hold if each was made from the whole, unedited page of the one before.
- In the rows of an old page that's accepted, no train comes twice, and two trains have the same symbol
  exactly when they have the same dates. No row has a symbol that the last line calls no longer in use.
- The changes of an old page that's accepted agree with its rows and its last line, in the three ways above.
- A set of dates keeps its symbol from one edition to the next, as long as some train has those dates.
  However many editions follow, a symbol never stands for two different sets of dates.
- Every symbol that an edition drops is on its last line, and no symbol on that line is in one of its rows.
  The only other symbol that can be there is the highest so far.
- A symbol that has been dropped never comes back in any later edition, even once it's off the last line.
- Every new, changed or withdrawn train is listed with its symbols, and no other train is. Which names
  count as the same is only tested.
- A train's old dates, with its gains and without its losses, are exactly its new dates. That the words for
  the gains and losses say the same is checked on every run.

The proofs don't say that a good file is accepted, or that the checks below always pass. Those are tested.

**Checked on every run,** which stops with nothing printed if a check fails:
- The program reads each footnote's words back, and they have to give exactly its train's dates. Where
  weekdays come before more than one date or range, those have to be in brackets. It also reads back each
  holiday set in the key, and each train's gains and losses. It's proved that nothing can skip these checks.
  The code that reads is only tested, and shares its names of weekdays and months with the code that writes.
- Python's weekdays and month lengths agree with Stet's own.

**Only tested:**
- Reading the file's text, including its period. Drawn files have ranges, several lines, comments and
  headings that are commented out with any text around them, and one sample is tried with a character
  added, changed or dropped at each place. The rule for times is tried on every name of nine digits, colons
  and letters.
- That names don't mislead. The proofs compare names and footnotes character by character. Drawn names test
  that spaces and invisible characters can't make two that look the same, and that no footnote uses a
  name such as "October" for other days. The list of words above is compared with the program's.
- The built-in public holidays. Easter is compared with a second formula for the years 1583 to 9999, and
  the printed holidays with a separate list for 2025 to 2052.
- That the words mean to a passenger what they mean to the program. test/passenger.py reads over 8,000
  trains back with a separate reader, in periods from one day to 53 weeks. That reader carries weekdays
  past a comma between dates only inside brackets. It checks the dates, symbols and scores, and that no
  brackets are needless, and compares the key with the file's holiday sets and the real public holidays.
- That a printed page is accepted as the old page, and that one that's cut short isn't. Pages with drawn
  names are read back, and two samples are cut at every byte. Drawn editions are refused without the row of
  a new or changed train.
- Which new symbols are given, the order of the changes and of the symbols, and that the last line has none
  twice. test/passenger.py compares chains of up to 21 editions, and one of 2,000 trains, with a plain
  model.
- How good the wordings are. Of 300 trains that are made from a likely recipe, 293 score no worse than
  the recipe's own words, and together they score about a tenth of their plain lists. In the timetable
  year 2027, every weekly pattern is said as just that.
- That two seasons, or a season and a holiday set, score no worse than saying just that. It's tried on 4,000
  drawn trains, in periods from three weeks to 53.
- That the columns line up, and the messages for mistakes.
