// What one edition of the page passes on to the next.
import big
import ./periods { DaySet }
import ./symbols
import ./timetables { Train }

pub data Edition {
  number: big.Integer,  // It has no limit, so any edition can have a next one.
  trains: List<PrintedTrain>,
  retired: List<Text> = [],  // The symbols that are no longer in use.
}

pub data PrintedTrain { name: Text, symbol: Text, days: DaySet }

// What comes before the first edition.
pub fn Edition.blank() -> Edition { Edition { number: big.Integer.from_int(0), trains: [] } }

// Every symbol that this edition or an earlier one has used.
pub fn Edition.used_symbols(self) -> List<Text> { @trains.map(train => train.symbol) + @retired }

pub fn Edition.next(self, trains: [Train]) -> Edition {
  in_use = symbols.assign(trains, self)
  Edition {
    number: @number.add_int(1),
    trains: List.filled_by(trains.size, at => PrintedTrain {
      name: trains[at].name,
      symbol: in_use[at],
      days: trains[at].days,
    }),
    retired: symbols.retired(self, in_use),
  }
}
