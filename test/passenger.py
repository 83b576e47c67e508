#!/usr/bin/env python3
"""Runs the built program on a whole railway's trains, and reads the page as a passenger would.

The reader here shares nothing with the program. It takes even the holidays' dates from the page, and
those are then compared with the planners' file and with the real public holidays. It never carries
weekdays past a comma between dates, unless that comma is inside brackets.

Chains of editions are compared with a plain model of which symbols and changes they should have.
"""
import calendar
import itertools
import os
import random
import re
import string
import subprocess
from datetime import date, timedelta

MONTHS = list(calendar.month_abbr)
WEEKDAYS = list(calendar.day_abbr)


def days_from(first, last):
    return [first + timedelta(n) for n in range((last - first).days + 1)]


def easter(year):
    """Works from the epact, as Knuth does, and not by the program's formula."""
    golden, century = year % 19 + 1, year // 100 + 1
    dropped_leap_days = 3 * century // 4 - 12
    epact = (11 * golden + 20 + (8 * century + 5) // 25 - 5 - dropped_leap_days) % 30
    if epact == 24 or (epact == 25 and golden > 11):
        epact += 1
    full_moon = date(year, 3, 21) + timedelta((23 - epact) % 30)
    return full_moon + timedelta(7 - full_moon.isoweekday() % 7)


def public_holidays(period):
    days = set()
    for year in {day.year for day in period}:
        kings_day = date(year, 4, 27)
        if kings_day.weekday() == calendar.SUNDAY:
            kings_day = date(year, 4, 26)
        days |= {date(year, 1, 1), kings_day, date(year, 12, 25), date(year, 12, 26)}
        days |= {easter(year) + timedelta(n) for n in (0, 1, 39, 49, 50)}
    return days & set(period)


def invent_train(rng, period, holiday_sets):
    """Returns the dates of a likely train, or now and then of one with no pattern at all."""
    if rng.random() < 0.02:
        density = rng.random()
        return {day for day in period if rng.random() < density}

    def on_some_weekdays(days):
        usual = [range(7), range(5), range(6), [5, 6], [5], [6], rng.sample(range(7), 3)]
        weekdays = rng.choice(usual)
        return {day for day in days if day.weekday() in weekdays}

    def some_days(lengths):
        start = rng.randrange(len(period))
        return period[start:start + rng.choice(lengths)]

    dates = on_some_weekdays(period if rng.random() < 0.7 else some_days(range(30, 250)))
    changes = [on_some_weekdays(some_days(range(30, 120)))] if rng.random() < 0.2 else []
    changes += [days for days in holiday_sets if rng.random() < 0.25]
    changes += [set(some_days([1, 1, 2, 9])) for _ in range(rng.choice([0, 0, 1, 2, 5]))]
    for days in changes:
        dates = dates - days if rng.random() < 0.7 else dates | days
    return dates


class Page:
    def __init__(self, text, period):
        table, key = text.split("\n\n")
        first, last = (f"{day.day} {MONTHS[day.month]} {day.year}" for day in (period[0], period[-1]))
        assert key.startswith(f"Valid {first}–{last}. "), key
        self.period = period
        self.rows = [re.split("  +", line) for line in table.splitlines()]
        self.holidays = {}
        self.named = set()  # The holiday sets in the footnotes that have been read.
        for line in key.splitlines()[2:]:
            name, dates = line.split(": ")
            assert name not in self.holidays, key
            self.holidays[name] = set().union(*self.read_ranges(dates))

    def month(self, text):
        name, *year = text.split()
        days = [day for day in self.period if day.month == MONTHS.index(name) and year in ([], [str(day.year)])]
        assert len({day.year for day in days}) == 1, f"{text} is ambiguous"
        return days

    def day(self, text):
        number, month = text.split(" ", 1)
        return self.month(month)[0].replace(day=int(number))

    def read_ranges(self, text):
        """Returns the days of each date or range in a list."""
        # Give every bare number the next month that's named, as in "3, 5–9 May".
        text = re.sub(r"\b(\d\d?)(?=[,–][\d,– ]*([A-Z][a-z]{2}(?: \d{4})?))", r"\1 \2", text)
        ranges = []
        for item in text.split(", "):
            if item.startswith("up to "):
                first, last = self.period[0], self.day(item[6:])
            elif item.startswith("from "):
                first, last = self.day(item[5:]), self.period[-1]
            elif item.startswith("in "):
                ends = item[3:].split("–")
                first, last = self.month(ends[0])[0], self.month(ends[-1])[-1]
            else:
                ends = item.split("–")
                first, last = self.day(ends[0]), self.day(ends[-1])
            ranges.append(days_from(first, last))
        return ranges

    def read(self, footnote):
        """Returns a footnote's dates and its number of exceptions."""
        dates, exceptions = set(), 0
        for index, part in enumerate([] if footnote == "Does not run" else footnote.split("; ")):
            verb, weekdays, when = re.fullmatch(r"(Runs|also|not) ?(daily|[A-Z][A-Za-z,–&]*(?: [A-Z&][A-Za-z,–]*)*)? ?(.*)", part).groups()
            past_comma = []
            if holidays := re.fullmatch("(?:on|during) (.*)", when):
                days = self.holidays[holidays[1]]
                self.named.add(holidays[1])
            elif in_brackets := re.fullmatch(r"\((.*)\)", when):
                ranges = self.read_ranges(in_brackets[1])
                assert weekdays not in (None, "daily") and len(ranges) > 1, f"needless brackets in {footnote}"
                days = set().union(*ranges)
            elif when:
                days, *past_comma = self.read_ranges(when)
            else:
                days = self.period
            wanted = read_weekdays(weekdays)
            days = {day for day in days if day.weekday() in wanted}.union(*past_comma)
            dates = dates - days if verb == "not" else dates | days
            if index > 0:
                exceptions += 1 + when.count(", ")
        return dates, exceptions


def read_weekdays(text):
    if text in (None, "daily"):
        return range(7)
    weekdays = set()
    for item in re.split(", | & ", text):
        ends = [WEEKDAYS.index(name[:3]) for name in item.split("–")]
        weekdays.update((ends[0] + step) % 7 for step in range((ends[-1] - ends[0]) % 7 + 1))
    return weekdays


def listing(dates, period):
    months = {}
    for day in sorted(dates):
        months.setdefault((day.year, day.month), []).append(str(day.day))
    month_starts = [day.month for day in period if day.day == 1 or day == period[0]]
    twice = {month for month in month_starts if month_starts.count(month) > 1}
    groups = [f"{', '.join(days)} {MONTHS[month]}" + (f" {year}" if month in twice else "") for (year, month), days in months.items()]
    return "Runs " + ", ".join(groups) if dates else "Does not run"


def print_page(period, given_sets, named_trains, *options):
    entries = [(f"holidays {name}", dates) for name, dates in given_sets.items()]
    entries += [(f"train {name}", dates) for name, dates in named_trains]
    with open("trains", "w") as file:
        print(f"period: {period[0]}..{period[-1]}", file=file)
        for heading, dates in entries:
            print(f"{heading}:", *sorted(dates), file=file)

    return subprocess.run([os.environ["PROGRAM"], *options, file.name], stdout=subprocess.PIPE, check=True).stdout.decode()


def check(period, given_sets, trains):
    """Checks the page for these trains and holiday sets, and returns the names of the sets in its key."""
    page = Page(print_page(period, given_sets, enumerate(trains)), period)
    assert [row[0] for row in page.rows] == [str(number) for number in range(len(trains))]

    pairs = set()
    for (_, symbol, footnote), dates in zip(page.rows, trains):
        read, exceptions = page.read(footnote)
        assert read == dates, footnote
        assert len(footnote) + 5 * exceptions <= len(listing(dates, period)), footnote
        pairs.add((symbol, frozenset(dates)))
    assert len(pairs) == len({symbol for symbol, _ in pairs}) == len({dates for _, dates in pairs})

    sets = sets_in(period, given_sets)
    assert page.holidays == {name: sets[name] for name in page.named}, f"the key from {period[0]} on"
    return page.named


def sets_in(period, given_sets):
    sets = {"public holidays": public_holidays(period), **given_sets}
    return {name: dates & set(period) for name, dates in sets.items()}


def check_railway(period, train_count, own_public_holidays=False):
    rng = random.Random(f"{period[0]} {train_count}")

    # Both sets have dates outside the period too.
    starts = (-7, 6, 69, 132, 216, 223, 230, 237, 307, 364)
    given_sets = {
        "school holidays": {period[0] + timedelta(start + n) for start in starts for n in range(14)},
        "fair days": {period[0] + timedelta(n) for n in [-1, len(period), *rng.sample(range(364), 8)]},
    }
    if own_public_holidays:
        given_sets["public holidays"] = set(rng.sample(period, 9))

    sets = list(sets_in(period, given_sets).values())
    return check(period, given_sets, [invent_train(rng, period, sets) for _ in range(train_count)])


def check_editions(period, editions):
    """Prints each edition from the one before. An edition is its holiday sets, and its trains by name."""
    unused = ("".join(letters) for size in itertools.count(1) for letters in itertools.product(string.ascii_uppercase, repeat=size))
    given_out, old_symbols, old_trains = [], {}, {}
    for number, (given_sets, trains) in enumerate(editions, 1):
        symbols = {}
        for dates in trains.values():
            if dates not in symbols and dates not in old_symbols:
                symbols[dates] = next(unused)
                given_out.append(symbols[dates])
            elif dates in old_symbols:
                symbols[dates] = old_symbols[dates]

        text = plain = print_page(period, given_sets, trains.items())
        if number > 1:
            text = print_page(period, given_sets, trains.items(), "--previous", "old")
            table, key, changes = text.split("\n\n")
            assert f"{key}\n" == f"Edition {number}. " + plain.split("\n\n")[1], key
            page = Page(plain, period)
            rows = [[name, symbols[trains[name]], footnote] for name, _, footnote in page.rows]
            assert [re.split("  +", line) for line in table.splitlines()] == rows

            heading, *lines, last = changes.splitlines()
            assert heading == f"Changes since edition {number - 1}:", heading
            expected = expected_changes(old_trains, old_symbols, trains, symbols) or [["No train has changed."]]
            assert [read_change(line, page) for line in lines] == expected, changes
            in_use = set(symbols.values())
            # The highest symbol so far stays on the page, so that it's never given out again.
            listed = {*old_symbols.values(), *given_out[-1:]} - in_use
            retired = ", ".join(symbol for symbol in given_out if symbol in listed)
            assert last == f"Symbols no longer in use: {retired or 'none'}", last

        with open("old", "w", encoding="utf-8", newline="\r\n" if number % 3 == 0 else "\n") as file:
            file.write(text)
        old_symbols, old_trains = symbols, trains


def expected_changes(old_trains, old_symbols, trains, symbols):
    old_dates = {name.lower(): dates for name, dates in old_trains.items()}
    changes = []
    for name, dates in trains.items():
        was = old_dates.get(name.lower())
        if was is None:
            changes.append([f"{name}: new, {symbols[dates]}"])
        elif was != dates:
            parts = [(verb, days) for verb, days in [("gains", dates - was), ("loses", was - dates)] if days]
            changes.append([f"{name}: {old_symbols[was]} is now {symbols[dates]}", *parts])
    kept = {name.lower() for name in trains}
    return changes + [[f"{name}: withdrawn, was {old_symbols[dates]}"] for name, dates in old_trains.items() if name.lower() not in kept]


def read_change(line, page):
    start, *parts = line.split("; ")
    return [start] + [(part[:5], set().union(*page.read_ranges(part[6:]))) for part in parts]


def invent_editions(period, train_count, change_counts):
    """Yields a first edition, and then one for each count. Trains and dates often come back."""
    rng = random.Random(f"{period[0]} {train_count}")
    school = {day for day in period if (day - period[0]).days % 70 < 12}
    pool = [frozenset(invent_train(rng, period, [school, public_holidays(period)])) for _ in range(train_count)]
    trains = {f"IC {number}": rng.choice(pool) for number in range(train_count)}
    yield {"school holidays": school}, trains
    for count in change_counts:
        school = school ^ {rng.choice(period)}
        rows = list(trains.items())
        for _ in range(count):
            name = f"IC {rng.randrange(train_count + count)}"
            rows = [row for row in rows if row[0].upper() != name]
            if rng.random() < 0.8:
                rows.insert(rng.randint(0, len(rows)), (rng.choice([name, name.lower()]), rng.choice(pool)))
        trains = dict(rows)
        yield {"school holidays": school}, trains


def between(first, last):
    return days_from(date.fromisoformat(first), date.fromisoformat(last))


ALL_SETS = {"public holidays", "school holidays", "fair days"}

# The longest timetable year, which has a 29 February, and then a calendar year.
assert check_railway(between("2023-12-10", "2024-12-14"), 6000) == ALL_SETS
assert check_railway(between("2027-01-01", "2027-12-31"), 500) == ALL_SETS
assert check_railway(between("2026-12-13", "2027-12-11"), 200, own_public_holidays=True) == ALL_SETS

for first, last in [
    ("2026-12-31", "2028-01-05"),  # three years, with two Decembers and two Januaries
    ("2027-03-25", "2028-03-29"),  # from just before one Easter
    ("2038-04-22", "2039-04-27"),  # two Easters and two King's Days
    ("2027-06-13", "2027-09-04"),  # a summer with no public holidays
    ("2099-12-20", "2100-03-10"),  # a century's February, which has 28 days
    ("2028-02-01", "2028-02-29"),
    ("2027-12-29", "2028-01-04"),
    ("2027-04-30", "2027-05-01"),
    ("2027-12-25", "2027-12-25"),
]:
    check_railway(between(first, last), 100)

rng = random.Random(1)
for _ in range(20):
    first = date(2020, 1, 1) + timedelta(rng.randrange(30 * 365))
    check_railway(days_from(first, first + timedelta(rng.randrange(371))), 30)

# The key has the real public holidays of each year, for a full cycle of weekdays.
assert [str(easter(year)) for year in (2008, 2027, 2038, 2049)] == ["2008-03-23", "2027-03-28", "2038-04-25", "2049-04-18"]
for year in range(2025, 2053):
    period = between(f"{year}-01-01", f"{year}-12-31")
    assert check(period, {}, [public_holidays(period)]) == {"public holidays"}

for first, last, train_count, change_counts in [
    ("2023-12-10", "2024-12-14", 2000, [20]),
    ("2026-12-13", "2027-12-11", 25, [0, 1, 3, 10, 30] * 4),
    ("2027-12-29", "2028-01-04", 8, [0, 1, 3, 10] * 3),
]:
    period = between(first, last)
    check_editions(period, invent_editions(period, train_count, change_counts))

# The newest train is withdrawn, and the next new one only comes some editions later.
period = between("2027-03-01", "2027-03-31")
chain = [[0, 1, 2, 3], [0, 1], [0, 1], [0], [0], [4], [4, 3], [4], [4], [4, 2]]
check_editions(period, [({}, {f"IC {n}": frozenset([period[n]]) for n in numbers}) for numbers in chain])
