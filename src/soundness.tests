import random
import ./formula { Connective, binary, negation }
import ./helpers { classical, value }
import ./rules { read_rules }

fn tried(lines: [Str]) -> Soundness {
  [rule] = read_rules(lines.join("\n")) else panic("it's one rule")
  rule.soundness
}

fn fails_on(take placeholders: List<Text>, take truths: List<Text>) -> Soundness {
  :unsound(TruthRow { placeholders, truths })
}

test "the sample rules are found sound" {
  expect read_rules(classical).all(rule => rule.soundness is :sound)
}

test "a rule fails where its premises are true and its conclusion is false" {
  expect tried(["False", "--- EFQ", "A"]) == fails_on(["A", "False"], ["False"])
  expect tried(["A -> B  B", "--------- MP", "A"]) == fails_on(["A", "B"], ["B"])
}

test "a false premise is no excuse if a formula in its own brackets is false" {
  expect tried(["[A]", ":", "_|_", "--- RAA", "A"]) == fails_on(["A"], [])
  expect tried(["[A, B]", ":", "_|_", "--- x", "~A"]) == fails_on(["A", "B"], ["A"])
  expect tried(["[A]", ":", "B    _|_", "-------- x", "C"]) == :sound
}

test "a rule with no placeholders has one row" {
  expect tried(["--- boom", "_|_"]) == fails_on([], [])
  expect tried(["--- top", "~_|_"]) == :sound
}

test "placeholders are sorted by code point, and the first changes slowest" {
  expect tried(["𝑒 | ａ | φ | a | B2 | B10", "--- x", "_|_"])
    == fails_on(["B10", "B2", "a", "φ", "ａ", "𝑒"], ["𝑒"])
}

fn letters(count: Size) -> List<Text> { List.filled_by(count, i => "A{i.zero_pad(2)}") }

test "the last row is tried, up to 16 different placeholders" {
  names = letters(each(1..=17))
  expect tried([(names + names).join(" & "), "--- x", "_|_"])
    == if names.size <= 16 { fails_on(names, names) } else { :untried }
}

test "placeholders that are only in brackets count toward the limit" {
  count = each(15, 16)
  expect tried(["[{letters(count).join(", ")}]", ":", "B", "--- x", "B | ~B"])
    == if count == 15 { :sound } else { :untried }
}

test "any one row of a large table is found" (row: u16) {
  names = letters(16)
  digits = Int(row).to_radix(2, 16)
  literals = List.filled_by(16, i => if digits[i] == '1' { names[i] } else { "~{names[i]}" })
  expect tried([literals.join(" & "), "--- x", "_|_"])
    == fails_on(names, literals.filter(literal => not literal.starts_with("~")))
}

// Makes formulas at random, and notes the letters that it has used.
type Writer { rng: random.Rng, used: List<Text> = [] }

fn Writer.formula(edit self, depth: Int) -> Formula {
  match if depth == 0 { @rng.below(2) } else { @rng.below(10) } {
    0 if @rng.below(5) == 0 => :falsum
    0 | 1 => {
      name = letters(9)[@rng.below(9)]
      @used.push_unique(name)
      :letter(name)
    }
    2 | 3 => negation(@formula(depth - 1))
    else => binary(Connective.all[@rng.below(3)], @formula(depth - 1), @formula(depth - 1))
  }
}

// The true placeholders on each row, in the order that rows are tried.
fn all_rows(names: [Text]) -> List<List<Str>> {
  if names.is_empty() { return [[]] }
  rest = all_rows(names[1..])
  rest + rest.map(row => List.filled(1, names[0][..]) + row)
}

test "a rule gets the answer that trying one row at a time gives" (seed: u64) {
  var writer = Writer { rng: random.new(seed) }, premises = List<Premise>()
  for _ in 0..writer.rng.below(5) {
    closable = List.filled_by(writer.rng.below(3), _ => writer.formula(1))
    premises.push(Premise { pattern: writer.formula(2), closable })
  }

  conclusion = writer.formula(3)
  names = writer.used.sorted()
  rows = all_rows(names)
  failing = rows.first_where(
    row => not value(conclusion, row)
      and premises.all(
        premise => value(premise.pattern, row) or premise.closable.any(each => not value(each, row))
      )
  )

  expect soundness_of(premises, conclusion) == match failing {
    some(row) => fails_on(names, names.filter(name => row.has(name)))
    none => :sound
  }
}
