import ./notation { parse }

// Each pair has a formula, and its patterns with commas between them.
fn unmet(pairs: [(Str, Str)]) -> Unmet? {
  first_unmet(pairs.map(((formula, patterns)) => Demand {
    formula: parse(formula),
    patterns: patterns.split(',').map(pattern => parse(pattern)),
  }))
}

test "a placeholder stands for any formula, but only one" {
  expect unmet([("P | Q", "A"), ("(P | Q) & ~R", "A & B")]) is none
  expect unmet([("P & P", "A & B")]) is none
  expect unmet([("P & Q", "A & A")])
    == Unmet { index: 0, mismatch: :clash("A", parse("P"), parse("Q")) }
  expect unmet([("P", "A"), ("Q -> R", "A -> B")])
    == Unmet { index: 1, mismatch: :clash("A", parse("P"), parse("Q")) }
}

test "a formula's letters are never placeholders" {
  expect unmet([("B & A", "A & B"), ("B", "A")]) is none
  expect unmet([("A", "A & B")]) == Unmet { index: 0, mismatch: :shape }
}

test "connectives and the falsum only match themselves" {
  expect unmet([each(("P | Q", "A & B"), ("P", "_|_"), ("P -> _|_", "~A"))])
    == Unmet { index: 0, mismatch: :shape }
  expect unmet([("_|_", "A"), ("_|_", "_|_")]) is none
}

test "a later demand can decide which pattern an earlier one fits" {
  expect unmet([("~P", "A, ~B"), ("Q", "A"), ("P", "B")]) is none
  expect unmet([("~P", "A, ~B"), ("Q", "A"), ("R", "B")]) is some(Unmet { index: 2, .. })
}

test "many demands that each fit two patterns don't multiply" {
  expect unmet(List.filled(200, ("P", "A, B"))) is none
}
