# Notes

## Rules that must always hold
1. A footnote, read back with the page's key, gives exactly the dates on which its train runs, even to a reader who never carries weekdays past a comma between dates, unless that comma is inside brackets.
2. Trains with the same dates share a symbol, and trains with different dates never do.
3. A footnote, with its brackets, never scores worse than simply listing its dates.
4. Every train gets one footnote, and none of its dates is silently dropped.
5. The weekdays and months in a footnote are those of the real calendar.
6. Whatever is written around a heading when it's commented out, its dates never go to another train or holiday set.
7. Through any chain of editions, a symbol never stands for two different sets of dates, and dates that are in two editions in a row keep their symbol.
8. A train's old dates, with its gains and without its losses, are exactly its new dates, and no new, changed or withdrawn train goes unlisted.
9. Every page that the program has printed is accepted as OLD for the same period.
10. Every symbol that an edition drops is on its last line, and no symbol on that line is in one of its rows. The last line also keeps the highest symbol so far, while no row has it.
11. An old page whose changes contradict its rows is refused. README.md says what's compared.
12. No date in the file's form ends up in a name, except on OLD and as a withdrawn train's.
13. A train with one weekly pattern in a season, and another in a later season or on one holiday set that may be named, never scores worse than saying just that. README.md says what a season is. This promise doesn't cover seasons that overlap, which keep today's wordings, such as "Runs Mon–Fri; also Saturdays in Jul–Aug". It has one exception. After a pattern that holds all year, a holiday set has the weekdays that it adds, or all that the train runs on. So "Runs Sat & Sun; also Wednesdays during school holidays" stays, though "also Wed & Sat" would score 1 less.

## Other rules that a user would notice
- The page is in English.
- Symbols run from A to Z, then AA, AB and so on, in order of first use. Without `--previous`, adding a train can change later trains' symbols.
- Every train gets a footnote, even one that runs daily, or never ("Does not run").
- One mistake refuses the whole file, and only the first one found is reported.
- A train's date outside the period is a mistake. A holiday outside the period is left out.
- A repeated date counts once.
- Two trains, or two holiday sets, can't have the same name, whatever its case, the kind or number of spaces between its words, or its invisible characters.
- A name can't have control characters, and a holiday set's can't have a semicolon, or two spaces in a row inside it. Only ordinary spaces count, as only they separate the page's columns. Otherwise a name is printed as given.
- Anything written as YYYY-MM-DD counts as a date in a name, even 2027-02-30, or with digits next to it.
- Two times in a name can't share digits, so "8:15:30" is a mistake.
- If dates are below several comments with a colon, the message gives the line of the nearest. A line of only commas isn't a line of dates.
- Lines end in LF or CR LF. Any other line break inside a line is a mistake, even in a comment.
- The public holidays are New Year's Day, Easter Sunday and Monday, King's Day, Ascension Day, Whit Sunday and Monday, and 25 and 26 December, by today's rules in every year. Good Friday and Liberation Day aren't among them.
- A holiday set whose name has no letter and no digit, such as "†", may be named in a footnote.
- The key gives the dates of just those holiday sets that a footnote mentions.
- A month carries its year only if the period has that month twice.
- Seasons come first in a footnote, then holiday sets, then the remaining exceptions.
- If saying two seasons only ties with another wording that's found, the other one is used. Of two seasons that overlap, the one that begins first comes first.
- The plain list of dates names each month once ("Runs 1, 8 May, 2 Jun"), has no exceptions, and wins a tie. But in a period of one day, a train that runs gets "Runs daily", even where the plain list ties with it.
- An edition drops the symbols that a row of OLD has, and none of its own rows has. The last line lists each once, in symbol order, or says "none". Of those that earlier editions dropped, it has only the highest symbol so far.
- Only one mistake in OLD is reported, and a mistake in the planners' file comes first. OLD may begin with a byte order mark.
- OLD's columns needn't line up, unless a name looks like the rest of a row. Its key may have a set that no footnote mentions, but none twice. Its symbols that are no longer in use may be in any order, and may include all that earlier editions dropped.
- OLD's key may have a name with two spaces in a row, as pages once could. If that lets its rows be read in two ways, it's refused.
- OLD's changes may be in any order, and are matched to its rows by name, as trains are between editions. They're checked last, and the first that's wrong is reported.
