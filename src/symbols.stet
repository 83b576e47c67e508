// The footnotes' symbols, which go from A to Z, then AA, AB and so on.

pub fn is_symbol(text: Str) -> Bool {
  not text.is_empty() and text.bytes.all(letter => letter is 'A'..='Z')
}

// Z comes before AA.
pub fn is_before(a: Str, b: Str) -> Bool { a.size < b.size or (a.size == b.size and a < b) }

pub fn highest_of(symbols: [Text]) -> Text {
  claim every symbol in symbols { not is_before(result, symbol) }
  claim symbols.is_empty() or symbols.has(result)

  var highest = ""
  for at, symbol in symbols {
    invariant if at == 0 { highest == "" } else { symbols.has(highest) }

    if is_before(highest, symbol) { highest = symbol }
  }

  highest
}

// It counts in letters, so there's no last symbol. The first is the one after "".
pub fn after(symbol: Str) -> Text {
  claim is_before(symbol, result)

  at = symbol.bytes.find_last_where(letter => letter < 'Z') else return "A".repeat(symbol.size + 1)
  var next: Text = symbol[..at]
  next.push(symbol[at] + 1)
  next + "A".repeat(symbol.size - at - 1)
}
