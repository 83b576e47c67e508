// What one edition of the page passes on to the next.
import big
import ./periods { DaySet }

pub data Edition {
  number: big.Integer,  // It has no limit, so any edition can have a next one.
  trains: List<PrintedTrain>,
  retired: List<Text> = [],  // The symbols that are no longer in use.
}

pub data PrintedTrain { name: Text, symbol: Text, days: DaySet }

// What comes before the first edition.
pub fn Edition.blank() -> Edition { Edition { number: big.Integer.from_int(0), trains: [] } }

// Every symbol that this edition or an earlier one has used.
pub fn Edition.symbols(self) -> List<Text> { @trains.map(train => train.symbol) + @retired }
