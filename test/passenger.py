#!/usr/bin/env python3
"""Runs the built program on a whole railway's trains, and reads the page as a passenger would.

The reader here shares nothing with the program. It takes even the holidays' dates from the page.
"""
import calendar
import os
import random
import re
import subprocess
from datetime import date, timedelta

MONTHS = list(calendar.month_abbr)
WEEKDAYS = list(calendar.day_abbr)


def days_from(first, last):
    return [first + timedelta(n) for n in range((last - first).days + 1)]


def invent_train(rng, period, holiday_sets):
    """Returns the dates of a likely train, or now and then of one with no pattern at all."""
    if rng.random() < 0.02:
        density = rng.random()
        return {day for day in period if rng.random() < density}

    def on_some_weekdays(days):
        usual = [range(7), range(5), range(6), [5, 6], [5], [6], rng.sample(range(7), 3)]
        weekdays = rng.choice(usual)
        return {day for day in days if day.weekday() in weekdays}

    def some_days(lengths):
        start = rng.randrange(len(period))
        return period[start:start + rng.choice(lengths)]

    dates = on_some_weekdays(period if rng.random() < 0.7 else some_days(range(30, 250)))
    changes = [on_some_weekdays(some_days(range(30, 120)))] if rng.random() < 0.2 else []
    changes += [days for days in holiday_sets if rng.random() < 0.25]
    changes += [set(some_days([1, 1, 2, 9])) for _ in range(rng.choice([0, 0, 1, 2, 5]))]
    for days in changes:
        dates = dates - days if rng.random() < 0.7 else dates | days
    return dates


class Page:
    def __init__(self, text, period):
        table, key = text.split("\n\n")
        self.period = period
        self.rows = [re.split("  +", line) for line in table.splitlines()]
        self.holidays = {}
        for line in key.splitlines()[2:]:
            name, dates = line.split(": ")
            self.holidays[name] = self.read_dates(dates)

    def month(self, text):
        name, *year = text.split()
        days = [day for day in self.period if day.month == MONTHS.index(name) and year in ([], [str(day.year)])]
        assert len({day.year for day in days}) == 1, f"{text} is ambiguous"
        return days

    def day(self, text):
        number, month = text.split(" ", 1)
        return self.month(month)[0].replace(day=int(number))

    def read_dates(self, text):
        # Give every bare number the next month that's named, as in "3, 5–9 May".
        text = re.sub(r"\b(\d\d?)(?=[,–][\d,– ]*([A-Z][a-z]{2}(?: \d{4})?))", r"\1 \2", text)
        dates = set()
        for item in text.split(", "):
            if item.startswith("up to "):
                first, last = self.period[0], self.day(item[6:])
            elif item.startswith("from "):
                first, last = self.day(item[5:]), self.period[-1]
            elif item.startswith("in "):
                ends = item[3:].split("–")
                first, last = self.month(ends[0])[0], self.month(ends[-1])[-1]
            else:
                ends = item.split("–")
                first, last = self.day(ends[0]), self.day(ends[-1])
            dates.update(days_from(first, last))
        return dates

    def read(self, footnote):
        """Returns a footnote's dates and its number of exceptions."""
        dates, exceptions = set(), 0
        for index, part in enumerate([] if footnote == "Does not run" else footnote.split("; ")):
            verb, weekdays, when = re.fullmatch(r"(Runs|also|not) ?(daily|[A-Z][A-Za-z,–&]*(?: [A-Z&][A-Za-z,–]*)*)? ?(.*)", part).groups()
            if holidays := re.fullmatch("(?:on|during) (.*)", when):
                days = self.holidays[holidays[1]]
            else:
                days = self.read_dates(when) if when else self.period
            wanted = read_weekdays(weekdays)
            days = {day for day in days if day.weekday() in wanted}
            dates = dates - days if verb == "not" else dates | days
            if index > 0:
                exceptions += 1 + when.count(", ")
        return dates, exceptions


def read_weekdays(text):
    if text in (None, "daily"):
        return range(7)
    weekdays = set()
    for item in re.split(", | & ", text):
        ends = [WEEKDAYS.index(name[:3]) for name in item.split("–")]
        weekdays.update((ends[0] + step) % 7 for step in range((ends[-1] - ends[0]) % 7 + 1))
    return weekdays


def listing(dates, period):
    months = {}
    for day in sorted(dates):
        months.setdefault((day.year, day.month), []).append(str(day.day))
    twice = {day.month for day in period if day.year > period[0].year} & {day.month for day in period if day.year == period[0].year}
    groups = [f"{', '.join(days)} {MONTHS[month]}" + (f" {year}" if month in twice else "") for (year, month), days in months.items()]
    return "Runs " + ", ".join(groups) if dates else "Does not run"


def check(period, train_count):
    rng = random.Random(train_count)
    school = {day for start in (6, 69, 132, 216, 223, 230, 237, 307) for day in period[start:start + 14]}
    fairs = set(rng.sample(period, 8))
    trains = [invent_train(rng, period, [school, fairs]) for _ in range(train_count)]

    entries = [("holidays school holidays", school), ("holidays fair days", fairs)]
    entries += [(f"train {number}", dates) for number, dates in enumerate(trains)]
    with open(f"trains-{train_count}", "w") as file:
        print(f"period: {period[0]}..{period[-1]}", file=file)
        for heading, dates in entries:
            print(f"{heading}:", *sorted(dates), file=file)

    output = subprocess.run([os.environ["PROGRAM"], file.name], stdout=subprocess.PIPE, check=True).stdout
    page = Page(output.decode(), period)
    assert [row[0] for row in page.rows] == [str(number) for number in range(train_count)]

    pairs = set()
    for (_, symbol, footnote), dates in zip(page.rows, trains):
        read, exceptions = page.read(footnote)
        assert read == dates, footnote
        assert len(footnote) + 5 * exceptions <= len(listing(dates, period)), footnote
        pairs.add((symbol, frozenset(dates)))
    assert len(pairs) == len({symbol for symbol, _ in pairs}) == len({dates for _, dates in pairs})


# The longest timetable year, which has a 29 February, and then a calendar year.
check(days_from(date(2023, 12, 10), date(2024, 12, 14)), 6000)
check(days_from(date(2027, 1, 1), date(2027, 12, 31)), 500)
