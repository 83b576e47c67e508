# Reviews

Each review describes the commit that it names. The bugs in both have since been fixed, and so have the
roundabout wordings for two seasons and the old page that contradicts its own changes. README.md gives the
limits that remain.

## 2027-01-07, second review, of commit 3bce4e2

One more small bug was found. The code hasn't changed since the review below, so its bug and gaps stand.
The inputs here all begin with `period: 2026-12-13..2027-12-11`.

### Bug: a remark right after a train's number and colon joins its name, if it begins with two digits

    train 1521:52 weeks except: 2027-01-05

- **Right answer:** exit code 1 and no page, as it gives with a space before "52". NOTES.md says that a name
  may have a colon only in a time, and that a second heading, or a remark with a colon, after a heading's
  colon is a mistake. "1521:52" isn't a time, and a heading needs no space after its colon.
- **What it did:** it printed `1521:52 weeks except  A  Runs 5 Jan`, and exited with 0. That's the one day on
  which the train doesn't run. Only the odd name shows that something is wrong.
- It also accepts `train 1521:25 Dec and: 2027-01-05` and `train 1521:01-03-2027 train 1523: 2027-01-05`.
  Each gives one row, with "Runs 5 Jan", and the first date is left in the name.

### For the owner to decide

README.md or NOTES.md names each of these gaps, and the review below doesn't list them. Each exits with 0.

1. **An old page that was corrected by hand hides the change, and its symbol gets other dates.** Print
   `holidays fair: 2027-03-06 2027-06-12 2027-10-09` and a train with those dates, which gives
   `A  Runs on fair`. The fair moves to 16 Oct, and an editor corrects the page's key. With that page as OLD
   and the new dates, the train keeps A and "No train has changed.", though the posters say 9 Oct. The
   unedited page gives "A is now B; gains 16 Oct; loses 9 Oct". Should a page carry a checksum?
2. **Which names a footnote avoids is hard to foresee.** With the three dates above, sets called "every day"
   and "Sundays only" give "Runs on every day" and "Runs on Sundays only", for three Saturdays. NOTES.md
   allows that, as each has another word. But "vrij", "dag", "week 42", "M" and "T" are never named, while
   "vrije" and "S" are, though NOTES.md says that a name with any other word is used. The dates are then
   right, only longer, and a test asks for this of "week 42". Should NOTES.md say so?
3. **A train with two seasons often gets a roundabout wording.** The dates are always right.
   - Mon–Fri in March and April, and daily in July and August, gives "Runs Mon–Fri in Mar–Aug; not in
     May–Jun; also daily in Jul–Aug". That scores 72, and "Runs Mon–Fri in Mar–Apr; also daily in Jul–Aug" 51.
   - With the school holidays of examples/2027.txt, "Runs Sat & Sun in Jul–Oct; also Mon–Fri during school
     holidays" (67) comes out as 15 ranges of dates (150).
   - Of 4,224 such recipes, 402 scored worse than their own words, and 80 by more than half. README.md's
     sample has 7 worse in 300.

### What was tried

- Every possible train in three periods of 14 or 15 days, over New Year, 29 February and King's Day (65,536
  trains). test/passenger.py's reader checked them, and a shuffled second edition. The plain list won each tie.
- All 127 weekly patterns, alone and with or without the public holidays, in the timetable years 2025 to 2036.
- 64 pages printed by the program as it was before the last ticket, as OLD, some with two spaces in a set's
  name. The next edition differed from that program's only in its last line, and was the same as the one
  made from a page with the short list.
- 1,925 damaged copies of a second edition, with a character or a line changed. None caused a panic.
- About 129,000 Unicode characters in trains' names, and 267 spaces, invisible characters and ASCII ones in
  holiday sets' names. Each page served as OLD, with no train changed.
- Up to 1,000 holiday sets, and trains made of up to 30 of them. No run took over 3 s.
- Forty runs at once, slow non-blocking pipes, an empty environment, wrong Python settings, file names that
  aren't UTF-8, swapped or repeated arguments, and output written over OLD itself, which is then refused.

## 2027-01-07, of commit 19c6720

One small bug was found. With the key, no footnote gave wrong dates, and nothing panicked or was slow.
The inputs below all begin with `period: 2026-12-13..2027-12-11`.

### Bug: some holiday sets whose names are only weekdays or dates are still named in footnotes

    holidays weekeinden: 2027-03-06..2027-03-07 2027-06-12..2027-06-13 2027-10-09..2027-10-10
    train 1: 2027-03-06..2027-03-07 2027-06-12..2027-06-13 2027-10-09..2027-10-10

- **Right answer:** `1  A  Runs 6–7 Mar, 12–13 Jun, 9–10 Oct`, which it prints if the set is called
  "weekenden", the other Dutch word for weekends. NOTES.md says that a footnote never names a set whose
  name is only weekdays, months and numbers, in English or Dutch, and gives "weekends" as an example.
- **What it did:** it printed `1  A  Runs on weekeinden`, and exited with 0. The key has the right dates,
  but a passenger has no reason to look there, and expects the train every weekend.
- It does the same for "weekdagen", "weekeinde", "zondags", "'s zondags", "zaterdags", "1e mei",
  "1ste mei", "Mo-Fr", "Sa-Su", "Sa & Su", "Weds" and "first of May". It rightly avoids "weekdays",
  "1st May", "Sat-Sun" and "za/zo".

### For the owner to decide

README.md or NOTES.md names each of these gaps. Each was tried, exits with 0, and could hurt a user.

1. **An old page that has lost a row is accepted, and that row's symbol can go to other dates.** Take an
   edition 2 with the rows `2  B  Runs 2 Mar` and `1  A  Runs 1 Mar`, and the change `2: new, B`. Leave off
   its first line, as a careless copy might. With it as OLD, a new train 3 on 7 Jul gets B, and train 2
   isn't listed as withdrawn. OLD still says `2: new, B`, so the loss shows on the page. README.md says
   that a page is refused if it "disagrees with itself about a train or a symbol", but NOTES.md says that
   the changes aren't compared with the rows. Should they be?
2. **The last line can repeat a symbol that an earlier edition dropped,** though the ticket asks to leave
   those off (the open question in NOTES.md). Print trains 1 (1 Mar) and 2 (2 Mar), and then two editions
   with only train 1. Edition 3 says "No train has changed." and "Symbols no longer in use: B", where the
   ticket asks for "none". An editor who corrects that to "none" gets B for 7 Jul in edition 4. Should the
   highest symbol have a line of its own?
3. **A heading that loses its colon in a comment gives its dates to the train above.** The lines
   `train 1: 2027-03-01`, `# train 2 cancelled` and `2027-07-07` give train 1 "Runs 1 Mar, 7 Jul".
4. **A planners' file that's cut short after a date looks whole.** `train 1: 2027-03-01..2027-03-31`, cut
   before the dots, gives "Runs 1 Mar". Should the file have a closing line?
5. **Two editions made from the same page can give one symbol to different dates.** From a page with A and
   B, one run gave C to 7 Jul and another gave C to 8 Aug. Both are headed "Edition 2".

### What was tried

- All the given cases. They pass, apart from the one that the last ticket replaced.
- 40,000 trains made of overlapping weekdays, months, ranges and holiday sets, in periods from a week to
  53 weeks. test/passenger.py's reader checked their dates, symbols, scores and keys.
- About 4,400 pages, in chains of up to five editions, with names that look like rows, change lines or
  the last line, or have invisible, wide or combining characters. Each served as OLD, no symbol changed
  its meaning, and each last line was as README.md says.
- Mistyped headings and dates, no trains, a file or a page given twice over, the page piped back in, a
  one-day period, 371 and 372 days, and the years 0, 1 and 9999.
- Closed input and output, a link to the program, a missing main.foreign, and a stray calendar.py.
- Size. 40,000 trains with 300 sets of dates (67 MB) took 3 s and 500 MB as a later edition. 30,000 trains
  with three random dates each took 8 s, and 500 trains with 100 holiday sets took 5 s.
