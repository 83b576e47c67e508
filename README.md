# running-days

A railway's planners deliver each train's running days as a long list of dates, which no passenger wants
to read. This command turns each list into a short English footnote that means exactly those dates, such
as "Runs Mon–Fri; not on public holidays". Trains with the same dates share a symbol.

## Printing a page

The program asks Python's `calendar` for weekdays and month lengths, so building it takes Python 3.11 or
later and a C compiler. Run `stet build`, which writes tmp/main. If you move that, keep tmp/main.foreign
beside it.

Save these lines as trains.txt:

    period: 2026-12-13..2027-12-11
    holidays fair days: 2027-03-06 2027-06-12 2027-10-09
    train IC 1521: 2026-12-13..2027-06-11 2027-06-14..2027-12-11
    train SPR 5412: 2027-07-03 2027-07-10 2027-07-17 2027-07-24 2027-07-31
    train Extra 28001: 2027-03-06 2027-06-12 2027-10-09
    train Extra 28002: 2027-10-09 2027-06-12 2027-03-06

Then `tmp/main trains.txt` prints this page, which has a row for each train and a key below them:

    IC 1521      A  Runs daily; not 12–13 Jun
    SPR 5412     B  Runs Saturdays in Jul
    Extra 28001  C  Runs on fair days
    Extra 28002  C  Runs on fair days

    Valid 13 Dec 2026–11 Dec 2027. Ranges include both ends.
    Where two parts of a footnote disagree, the later one holds.
    fair days: 6 Mar, 12 Jun, 9 Oct

With no file, or with `-`, the program reads standard input. It exits with 1 if it can't use the input, and
says why. It exits with 2 for a wrong option or a file that can't be read, and with 3 if output was lost.
The folder examples/ has a fuller input, and a later delivery for the same year.

## Printing a later edition

When the dates change, symbols that are already on posters have to keep their meaning. So keep the first
page, with `tmp/main trains.txt > first.txt`, and save the new dates as revised.txt:

    period: 2026-12-13..2027-12-11
    train IC 1521: 2026-12-13..2027-06-11 2027-06-14..2027-12-11
    train SPR 5412: 2027-07-10 2027-08-07
    train Extra 28003: 2027-04-27

Then `tmp/main --previous first.txt revised.txt` prints the next edition:

    IC 1521      A  Runs daily; not 12–13 Jun
    SPR 5412     D  Runs 10 Jul, 7 Aug
    Extra 28003  E  Runs 27 Apr

    Edition 2. Valid 13 Dec 2026–11 Dec 2027. Ranges include both ends.
    Where two parts of a footnote disagree, the later one holds.

    Changes since edition 1:
    SPR 5412: B is now D; gains 7 Aug; loses 3, 17, 24, 31 Jul
    Extra 28003: new, E
    Extra 28001: withdrawn, was C
    Extra 28002: withdrawn, was C
    Symbols no longer in use: B, C

A symbol stands for the dates that its footnote gives with the old page's own key, and every train with
just those dates gets it again. Other dates get new symbols, after the highest so far. A symbol that no
train has any more is never used again. Trains are matched by name, and one whose dates are the same
isn't listed, even if its wording has changed.

The last line lists the symbols that this edition drops, which a row of the old page has and no row of the
new one has, or says "none". Those that earlier editions dropped are left off, with one exception. While no
row has the highest symbol so far, it stays at the end of that line, since the next edition would otherwise
give it to other dates. Don't take it off by hand. Pages that list every symbol ever dropped still serve as
the old page.

The old page is refused, with exit code 1, if it's for another period, is cut short, isn't such a page,
has a footnote that its key doesn't explain, or disagrees with itself about a train or a symbol. Its lines
may end in CR LF. Its changes have to agree with its rows, or the message gives the line of the change:
- A new or changed train has a row, with the symbol that the change gives it. That row's dates have all its
  gains and none of its losses.
- A withdrawn train has no row, and no train is listed twice.
- The symbol that a changed or withdrawn train had is in a row or on the last line.

There are two limits:
- Pages have no checksum, so a lost row or an edited key goes unseen unless the page contradicts itself in
  one of those ways. A symbol may then go to other dates.
- Two editions made from the same page know nothing of each other, so they may give one symbol to
  different dates. Always go on from the latest.

## The planners' file

The period comes first, and lasts up to 53 weeks. Dates and ranges are separated by spaces or commas,
in any order, and may go on over the following lines. Each `holidays` line names a set of days that
footnotes may mention. The Dutch `public holidays` are built in, unless you give a set of that name.

A holiday set's name can't have two spaces in a row inside it, since those separate the page's columns.
A train's name can.

A name may have a colon only in a time, which is one or two digits, a colon and two digits, with no digit
on either side, as in 8:15 or 25:10. So a second heading, or a remark with a colon, after a heading's colon
is a mistake. So is a date such as 2027-04-27 in a name, since a colon may be missing before it. The old page
of a later edition may still have such names.

A comment begins with `#`, and needs a line of its own. One that has a colon anywhere in it may be a
heading, so the file is refused if there are dates on the lines below it, up to the next heading. To take a
train out, comment out all its lines.

Some mistakes can't be caught:
- A file needs no closing line, so one that's cut short after a date looks whole.
- Dates whose heading was deleted, or lost its colon in a comment, go to the heading above.
- `train 12:52 weeks except: 2027-01-05` passes for a name with a time, and that train runs on 5 January.
- The planners answer for a holiday set's name being a fair one. A set of days in July that's called
  "Christmas" is printed under that name.

## How a wording is chosen

The program tries weekly patterns, seasons and holiday sets, and adds the exceptions that make each exact.
Where weekdays are followed by more than one date or range, those go in brackets, as in
"Runs Saturdays (in Jan, 6 Mar–3 Apr)" or "not Sat & Sun (in Feb, in Oct)". There are none around a holiday
set, after "daily", in a part without weekdays, or in the key.

A wording scores 1 for each character, brackets included, and 5 for each date, range, weekly pattern or
holiday set after a "not" or an "also". The lowest score found wins, though a better wording may exist.

Where a train has one weekly pattern in a season, and another in a later season or on one holiday set that
may be named, its footnote scores no worse than saying just that, as in "Runs Mon–Fri in Jan–Apr; also
Mon–Thu in Jul–Sep". The earlier season comes first. A season here lasts a week or more, and is whole months
or goes from one running day to another. This promise doesn't cover seasons that overlap, and it has one
exception, which NOTES.md gives.

Six thousand likely trains take 4 to 12 seconds, depending on the machine, and trains with random dates
take a few times as long.

## Names that a footnote avoids

Nobody would look "Runs on weekeinden" up in the key. So a footnote doesn't name a holiday set whose name has
only numbers and words from this list, and gives its dates another way. Case and punctuation don't count.

These words are on the list, and so is any start of one that has three letters or more, such as "Thurs",
"week" or "vrij":

    mondays tuesdays wednesdays thursdays fridays saturdays sundays daily weekdays weekends
    january february march april may june july august september october november december
    maandagen dinsdagen woensdagen donderdagen vrijdagen zaterdagen zondagen dagelijks weekenden
    maandags dinsdags woensdags donderdags vrijdags zaterdags zondags weekdagen weekeinden
    januari februari maart mrt mei juni juli augustus oktober

These are on it only in full:

    and every from in of the to until up st nd rd th
    mo tu we fr sa su mons weds thus fris sats suns
    first second third fourth fifth sixth seventh eighth ninth tenth eleventh twelfth thirteenth
    fourteenth fifteenth sixteenth seventeenth eighteenth nineteenth twentieth twenty thirtieth thirty
    en t m tot van vanaf ma di wo do vr za zo s e de ste

The planners answer for any other name, such as "Sundays only", which is printed as given.

## What is proved, and what is only tested

`stet prove` checks the proofs, and `stet test --scripts` runs the tests. The proofs start where the text of
the planners' file and of the old page has been read. These things are **proved** for every input:
- Each train gets one row, in order, with just the dates that were listed for it. Its footnote's weekdays,
  ranges and exceptions add up to exactly those dates, on the real calendar.
- Two trains share a symbol exactly when they have the same dates.
- A footnote never scores worse than the plain list of its dates, such as "Runs 1, 8 May, 2 Jun".
- The key has each holiday set that was chosen for a footnote, and no other.
- A planners' file is accepted only if no name in it has a date such as 2027-04-27.
- Dates keep their symbol from one edition to the next, and a symbol never gets other dates. One that an
  edition drops is on its last line, and never comes back. This holds if each edition is made from the
  whole, unedited page of the one before.
- Every new, changed or withdrawn train is listed with the right symbols, gains and losses, and no other is.
- An old page is accepted only if its changes agree with its rows, in the three ways above.
- A run that succeeds prints every row, holiday set and change, and a file that's refused prints no page.

The words themselves are **checked on every run**. The program reads back each footnote, each holiday set in
the key and each train's gains and losses, and stops with nothing printed unless they give the right dates.
It also stops if Python's calendar disagrees with Stet's own.

These things are **only tested**:
- A good file and a printed page are accepted and read correctly, and mistakes get the right messages.
- The words mean to a passenger what they mean to the program, whose own reader isn't proved.
  test/passenger.py reads over 8,000 trains back with a separate reader.
- The wordings are short. Of 300 trains made from a likely recipe, 293 score no worse than the recipe's own
  words, and the promise about two seasons is tried on 4,000 more.
- The built-in public holidays are right, names that look alike count as the same, and misleading names are
  avoided.
- New symbols and changes come in the right order, the columns line up, and the page gives the right period
  and edition.
