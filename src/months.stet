// Asks Python's calendar module about weekdays and month lengths. months.py answers the port.

// Monday is 0, and Sunday is 6.
pub type Weekday = Int where 0 <= it <= 6
pub type MonthLength = Int where 28 <= it <= 31

pub data MonthShape { first_weekday: Weekday, length: MonthLength }

pub port Months {
  shape(year: Int, month: Int) readonly -> MonthShape
}
