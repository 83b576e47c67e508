# Notes

## Rules that must always hold
1. A footnote, read back with the page's key, gives exactly the dates on which its train runs, on the real calendar. That holds even for a reader who never carries weekdays past a comma between dates, unless that comma is inside brackets.
2. Trains with the same dates share a symbol, and trains with different dates never do.
3. A footnote, with its brackets, never scores worse than simply listing its dates.
4. Every train gets one footnote, even one that runs daily or never ("Does not run"), and none of its dates is silently dropped.
5. Whatever is written around a heading when it's commented out, its dates never go to another train or holiday set.
6. Nothing written as YYYY-MM-DD ends up in a name, even 2027-02-30 or with digits next to it, except on the old page and as a withdrawn train's.
7. Through any chain of editions, a symbol never stands for two different sets of dates, and dates that are in two editions in a row keep their symbol.
8. A train's old dates, with its gains and without its losses, are exactly its new dates, and no new, changed or withdrawn train goes unlisted.
9. The last line lists every symbol that its edition drops, and the highest symbol so far while no row has it. It lists each once, in symbol order, and has no other. So no symbol on it is in a row.
10. Every page that the program has printed is accepted as the old page for the same period.
11. An old page whose changes contradict its rows is refused. README.md says what's compared.
12. A train with one weekly pattern in a season, and another in a later season or on one holiday set that may be named, never scores worse than saying just that. README.md says what a season is.
    - This promise doesn't cover seasons that overlap. They keep today's wordings, such as "Runs Mon–Fri; also Saturdays in Jul–Aug".
    - It has one exception. After a pattern that holds all year, a holiday set has the weekdays that it adds, or all that the train runs on. So "Runs Sat & Sun; also Wednesdays during school holidays" stays, though "also Wed & Sat" would score 1 less.

## Other rules that a user would notice

### The planners' file
- A train's date outside the period is a mistake. A holiday outside the period is left out. A repeated date counts once.
- Lines end in LF or CR LF. Any other line break inside a line is a mistake, even in a comment.
- Two trains, or two holiday sets, can't have the same name, whatever its case, the kind or number of spaces between its words, or its invisible characters. Trains are matched in that way between editions too, and so are an old page's changes to its rows.
- A name is printed as given, but can't have control characters, or two times that share digits, as in "8:15:30". A holiday set's can't have a semicolon. Only ordinary spaces count as two in a row.
- The public holidays are New Year's Day, Easter Sunday and Monday, King's Day, Ascension Day, Whit Sunday and Monday, and 25 and 26 December, by today's rules in every year. Good Friday and Liberation Day aren't among them.

### The page
- Symbols run from A to Z, then AA, AB and so on, in order of first use. Without `--previous`, adding a train can change later trains' symbols.
- A month carries its year only if the period has that month twice.
- Seasons come first in a footnote, then holiday sets, then the remaining exceptions. Of two seasons that overlap, the one that begins first comes first.
- The plain list of dates names each month once, has no exceptions, and wins a tie. But in a period of one day, a train that runs gets "Runs daily", even where the plain list ties with it.
- If saying two seasons only ties with another wording that's found, the other one is used.
- A holiday set whose name has no letter and no digit, such as "†", may be named in a footnote.

### The old page
- It may begin with a byte order mark. Its changes, and the symbols on its last line, may be in any order.
- Its columns needn't line up, unless a name looks like the rest of a row.
- Its key may have a set that no footnote mentions, but none twice. A name there may have two spaces in a row, but if that lets the rows be read in two ways, the page is refused.

### Which mistake is reported
- One mistake refuses the whole run, and only the first one found is reported.
- The planners' file is checked before the old page. A mistake in splitting it into headings and dates, such as a stray colon, comes before any other in it, even one on an earlier line.
- If dates are below several comments with a colon, the message gives the line of the nearest. A line of only commas isn't a line of dates.
- An old page's changes are checked last, and the first that's wrong is reported.
