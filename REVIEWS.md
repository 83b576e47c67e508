# Reviews

## 2027-01-07, of commit 19c6720

One small bug was found. With the key, no footnote gave wrong dates, and nothing panicked or was slow.
The inputs below all begin with `period: 2026-12-13..2027-12-11`.

### Bug: some holiday sets whose names are only weekdays or dates are still named in footnotes

    holidays weekeinden: 2027-03-06..2027-03-07 2027-06-12..2027-06-13 2027-10-09..2027-10-10
    train 1: 2027-03-06..2027-03-07 2027-06-12..2027-06-13 2027-10-09..2027-10-10

- **Right answer:** `1  A  Runs 6–7 Mar, 12–13 Jun, 9–10 Oct`, which it prints if the set is called
  "weekenden", the other Dutch word for weekends. NOTES.md says that a footnote never names a set whose
  name is only weekdays, months and numbers, in English or Dutch, and gives "weekends" as an example.
- **What it did:** it printed `1  A  Runs on weekeinden`, and exited with 0. The key has the right dates,
  but a passenger has no reason to look there, and expects the train every weekend.
- It does the same for "weekdagen", "weekeinde", "zondags", "'s zondags", "zaterdags", "1e mei",
  "1ste mei", "Mo-Fr", "Sa-Su", "Sa & Su", "Weds" and "first of May". It rightly avoids "weekdays",
  "1st May", "Sat-Sun" and "za/zo".

### For the owner to decide

README.md or NOTES.md names each of these gaps. Each was tried, exits with 0, and could hurt a user.

1. **An old page that has lost a row is accepted, and that row's symbol can go to other dates.** Take an
   edition 2 with the rows `2  B  Runs 2 Mar` and `1  A  Runs 1 Mar`, and the change `2: new, B`. Leave off
   its first line, as a careless copy might. With it as OLD, a new train 3 on 7 Jul gets B, and train 2
   isn't listed as withdrawn. OLD still says `2: new, B`, so the loss shows on the page. README.md says
   that a page is refused if it "disagrees with itself about a train or a symbol", but NOTES.md says that
   the changes aren't compared with the rows. Should they be?
2. **The last line can repeat a symbol that an earlier edition dropped,** though the ticket asks to leave
   those off (the open question in NOTES.md). Print trains 1 (1 Mar) and 2 (2 Mar), and then two editions
   with only train 1. Edition 3 says "No train has changed." and "Symbols no longer in use: B", where the
   ticket asks for "none". An editor who corrects that to "none" gets B for 7 Jul in edition 4. Should the
   highest symbol have a line of its own?
3. **A heading that loses its colon in a comment gives its dates to the train above.** The lines
   `train 1: 2027-03-01`, `# train 2 cancelled` and `2027-07-07` give train 1 "Runs 1 Mar, 7 Jul".
4. **A planners' file that's cut short after a date looks whole.** `train 1: 2027-03-01..2027-03-31`, cut
   before the dots, gives "Runs 1 Mar". Should the file have a closing line?
5. **Two editions made from the same page can give one symbol to different dates.** From a page with A and
   B, one run gave C to 7 Jul and another gave C to 8 Aug. Both are headed "Edition 2".

### What was tried

- All the given cases. They pass, apart from the one that the last ticket replaced.
- 40,000 trains made of overlapping weekdays, months, ranges and holiday sets, in periods from a week to
  53 weeks. test/passenger.py's reader checked their dates, symbols, scores and keys.
- About 4,400 pages, in chains of up to five editions, with names that look like rows, change lines or
  the last line, or have invisible, wide or combining characters. Each served as OLD, no symbol changed
  its meaning, and each last line was as README.md says.
- Mistyped headings and dates, no trains, a file or a page given twice over, the page piped back in, a
  one-day period, 371 and 372 days, and the years 0, 1 and 9999.
- Closed input and output, a link to the program, a missing main.foreign, and a stray calendar.py.
- Size. 40,000 trains with 300 sets of dates (67 MB) took 3 s and 500 MB as a later edition. 30,000 trains
  with three random dates each took 8 s, and 500 trains with 100 holiday sets took 5 s.
