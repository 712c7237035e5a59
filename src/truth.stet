// Tries a rule against the classical truth tables.
//
// Rows are numbered from 0, and a row's binary digits are the values of the sorted placeholders.
// They're tried in blocks of 64, where each bit of a u64 is a value on one row.
import ./formula { Formula }
import ./rules { Premise }

pub const max_placeholders = 16

// An unsound rule comes with the first row that it fails on.
pub type Soundness = sound | unsound(Row) | untried

// All of a rule's placeholders, sorted by code point, and those of them that are true.
pub data Row { placeholders: List<Text>, truths: List<Text> }

pub fn soundness_of(premises: [Premise], conclusion: Formula) -> Soundness {
  names = placeholders_of(premises, conclusion)
  if names.size > max_placeholders { return :untried }

  // A table of under 64 rows repeats to fill its block.
  for block in 0..(1 << names.size).ceil_div(64) {
    failing = failing_rows(premises, conclusion, names, block)
    if failing == 0 { continue }
    first = failing.trailing_zeros()
    truths = names.filter(name => has_bit(column(name, names, block), first))
    return :unsound(Row { placeholders: names, truths })
  }

  :sound
}

fn placeholders_of(premises: [Premise], conclusion: Formula) -> List<Text> {
  var names = Set<Text>()
  add_letters(edit names, conclusion)
  for premise in premises {
    add_letters(edit names, premise.pattern)
    for pattern in premise.closable { add_letters(edit names, pattern) }
  }

  names.keys().sorted()
}

fn add_letters(edit names: Set<Text>, formula: Formula) {
  match formula {
    :letter(name) => names.add(name)
    :falsum => {}
    :negation(inner) => add_letters(edit names, inner.value)
    :binary(_, left, right) => {
      add_letters(edit names, left.value)
      add_letters(edit names, right.value)
    }
  }
}

fn failing_rows(premises: [Premise], conclusion: Formula, names: [Text], block: Size) -> u64 {
  var failing = ~true_rows(conclusion, names, block)
  for premise in premises {
    var granted = true_rows(premise.pattern, names, block)
    for pattern in premise.closable { granted |= ~true_rows(pattern, names, block) }
    failing &= granted
  }

  failing
}

fn true_rows(formula: Formula, names: [Text], block: Size) -> u64 {
  match formula {
    :letter(name) => column(name, names, block)
    :falsum => 0
    :negation(inner) => ~true_rows(inner.value, names, block)
    :binary(connective, left, right) => {
      first = true_rows(left.value, names, block)
      second = true_rows(right.value, names, block)
      match connective {
        :conjunction => first & second
        :disjunction => first | second
        :implication => ~first | second
      }
    }
  }
}

// The rows of a block on which a placeholder is true. The last placeholder changes fastest.
fn column(name: Text, names: [Text], block: Size) -> u64 {
  index = names.find(name) else panic("every placeholder is listed")
  digit = names.size - 1 - index
  match digit {
    0 => 0xaaaa_aaaa_aaaa_aaaa
    1 => 0xcccc_cccc_cccc_cccc
    2 => 0xf0f0_f0f0_f0f0_f0f0
    3 => 0xff00_ff00_ff00_ff00
    4 => 0xffff_0000_ffff_0000
    5 => 0xffff_ffff_0000_0000
    else => if has_bit(u64(block), digit - 6) { u64.max_value() } else { 0 }
  }
}

fn has_bit(word: u64, position: Int) -> Bool { ((word >> position) & 1) == 1 }
