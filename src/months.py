"""The Python side of months.stet."""
import calendar

from stet import MonthShape


def shape(year: int, month: int) -> MonthShape:
    first_weekday, length = calendar.monthrange(year, month)
    return MonthShape(int(first_weekday), length)
