// Ties the number of a row to the placeholders that are true on it.
part of soundness

spec fn is_one(number: Int, digit: Int) -> Bool { digit >= 0 and (number >> digit) % 2 == 1 }

spec fn is_row(number: Int, truths: [Text], names: [Text]) -> Bool {
  every name: Text {
    if names.find(name) is some(at) { truths.has(name) == is_one(number, names.size - 1 - at) }
  }
}

// Whichever placeholders are true, the table has a row for that.
spec fn row_number(truths: [Text], names: [Text]) -> Int {
  claim 0 <= result < 1 << names.size
  claim every at, name in names { truths.has(name) == is_one(result, names.size - 1 - at) }

  last = names.last() else return 0
  2 * row_number(truths, names[..names.size - 1]) + Int(truths.has(last))
}
