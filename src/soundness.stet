// Tries a rule against the classical truth tables.
//
// Rows are numbered from 0, and a row's binary digits are the values of the sorted placeholders.
// They're tried in blocks of 64, where each bit of a u64 is a value on one row.
import ./formula { Formula }
import ./rules { Premise }

part claim_helpers/soundness

pub const max_placeholders = 16

// An unsound rule comes with the first row that it fails on. A lemma is `derived`, and is never
// tried. It comes with the indexes of the unsound and untried rules that its proof relies on.
pub type Soundness = sound | unsound(TruthRow) | untried | derived(sources: List<Size>)

pub fn Soundness.is_trusted(self) -> Bool {
  self is :sound or (self is :derived(sources) and sources.is_empty())
}

// All of a rule's placeholders, sorted by code point, and those of them that are true.
pub data TruthRow { placeholders: List<Text>, truths: List<Text> }

// The usual truth tables, where `truths` lists the letters that are true.
pub spec fn is_true(formula: Formula, truths: [Text]) -> Bool {
  match formula {
    :letter(name) => truths.has(name)
    :falsum => false
    :negation(inner) => not is_true(inner.value, truths)
    :binary(:conjunction, left, right) =>
      is_true(left.value, truths) and is_true(right.value, truths)
    :binary(:disjunction, left, right) =>
      is_true(left.value, truths) or is_true(right.value, truths)
    :binary(:implication, left, right) =>
      not is_true(left.value, truths) or is_true(right.value, truths)
  }
}

// The conclusion is true if each premise is true wherever its closable assumptions are.
pub spec fn holds(premises: [Premise], conclusion: Formula, truths: [Text]) -> Bool {
  is_true(conclusion, truths) or any premise in premises {
    not is_true(premise.pattern, truths)
      and every pattern in premise.closable { is_true(pattern, truths) }
  }
}

spec fn has_letter(formula: Formula, name: Text) -> Bool {
  match formula {
    :letter(letter) => letter == name
    :falsum => false
    :negation(inner) => has_letter(inner.value, name)
    :binary(_, left, right) => has_letter(left.value, name) or has_letter(right.value, name)
  }
}

spec fn is_placeholder(name: Text, premises: [Premise], conclusion: Formula) -> Bool {
  has_letter(conclusion, name) or any premise in premises {
    has_letter(premise.pattern, name)
      or any pattern in premise.closable { has_letter(pattern, name) }
  }
}

// The names are the rule's placeholders, each of them once.
spec fn are_placeholders(names: [Text], premises: [Premise], conclusion: Formula) -> Bool {
  (every name: Text {
    names.has(name) == is_placeholder(name, premises, conclusion)
  })
    and every i in 0..names.size {
      every j in 0..i { names[j] != names[i] }
    }
}

pub spec fn Soundness.is_right_for(self, premises: [Premise], conclusion: Formula) -> Bool {
  opaque

  match self {
    :sound => every truths: List<Text> { holds(premises, conclusion, truths) }
    :unsound(row) => not holds(premises, conclusion, row.truths)
      and are_placeholders(row.placeholders, premises, conclusion)
    :untried => true
    :derived(sources) => sources.size > 0
      or every truths: List<Text> { holds(premises, conclusion, truths) }
  }
}

// A rule is untried exactly when it has over 16 different placeholders.
pub spec fn Soundness.keeps_to_limit(self, premises: [Premise], conclusion: Formula) -> Bool {
  opaque

  any names: List<Text> {
    are_placeholders(names, premises, conclusion) and (self is :untried) == (names.size > 16)
  }
}

pub fn soundness_of(premises: [Premise], conclusion: Formula) -> Soundness {
  claim result.is_right_for(premises, conclusion)
  claim result is not :derived(_) and result.keeps_to_limit(premises, conclusion)

  names = placeholders_of(premises, conclusion)
  if names.size > max_placeholders { return :untried }

  // A table of under 64 rows repeats to fill its block.
  for block in 0..(1 << names.size).ceil_div(64) {
    invariant every truths: List<Text> {
      row_number(truths, names) >= 64 * block or holds(premises, conclusion, truths)
    }

    failing = failing_rows(premises, conclusion, names, block)
    if failing == 0 {
      prove every truths: List<Text> {
        row_number(truths, names) / 64 != block or holds(premises, conclusion, truths)
      } by {
        spec lane = row_number(truths, names) % 64
        prove not has_bit(failing, lane)
        prove row_number(truths, names) / 64 != block or is_row(64 * block + lane, truths, names)
      }

      continue
    }

    first = failing.trailing_zeros()
    truths = names.filter(name => has_bit(column(name, names, block), first))
    prove has_bit(failing, first)
    prove is_row(64 * block + first, truths, names)
    prove not holds(premises, conclusion, truths)
    return :unsound(TruthRow { placeholders: names, truths })
  }

  :sound
}

fn placeholders_of(premises: [Premise], conclusion: Formula) -> List<Text> {
  claim are_placeholders(result, premises, conclusion)

  var names = Set<Text>()
  add_letters(edit names, conclusion)
  for done, premise in premises {
    invariant every name: Text {
      names.has(name) == is_placeholder(name, premises[..done], conclusion)
    }

    add_letters(edit names, premise.pattern)
    spec before = names
    for added, pattern in premise.closable {
      invariant every name: Text {
        names.has(name)
          == (before.has(name) or any each in premise.closable[..added] { has_letter(each, name) })
      }

      add_letters(edit names, pattern)
    }
  }

  names.keys().sorted()
}

fn add_letters(edit names: Set<Text>, formula: Formula) {
  claim every name: Text {
    names.has(name) == ((old names).has(name) or has_letter(formula, name))
  }

  match formula {
    :letter(name) => names.add(name)
    :falsum => {}
    :negation(inner) => add_letters(edit names, inner.value)
    :binary(_, left, right) => {
      add_letters(edit names, left.value)
      add_letters(edit names, right.value)
    }
  }
}

fn failing_rows(premises: [Premise], conclusion: Formula, names: [Text], block: Size) -> u64 {
  claim every lane in 0..64 {
    every truths: List<Text> {
      if is_row(64 * block + lane, truths, names) {
        has_bit(result, lane) != holds(premises, conclusion, truths)
      }
    }
  }

  var failing = ~true_rows(conclusion, names, block)
  for premise in premises { failing &= granted_rows(premise, names, block) }

  failing
}

// The rows on which a premise is true, or has a false formula in its brackets.
fn granted_rows(premise: Premise, names: [Text], block: Size) -> u64 {
  claim every lane in 0..64 {
    every truths: List<Text> {
      if is_row(64 * block + lane, truths, names) {
        has_bit(result, lane)
          == (is_true(premise.pattern, truths)
            or any pattern in premise.closable { not is_true(pattern, truths) })
      }
    }
  }

  var granted = true_rows(premise.pattern, names, block)
  for pattern in premise.closable { granted |= ~true_rows(pattern, names, block) }
  granted
}

fn true_rows(formula: Formula, names: [Text], block: Size) -> u64 {
  claim every lane in 0..64 {
    every truths: List<Text> {
      if is_row(64 * block + lane, truths, names) {
        has_bit(result, lane) == is_true(formula, truths)
      }
    }
  }

  match formula {
    :letter(name) => column(name, names, block)
    :falsum => 0
    :negation(inner) => ~true_rows(inner.value, names, block)
    :binary(connective, left, right) => {
      first = true_rows(left.value, names, block)
      second = true_rows(right.value, names, block)
      match connective {
        :conjunction => first & second
        :disjunction => first | second
        :implication => ~first | second
      }
    }
  }
}

// The rows of a block on which a placeholder is true. The last placeholder changes fastest.
fn column(name: Text, names: [Text], block: Size) -> u64 {
  claim names.find(name) is some(at) and every lane in 0..64 {
    has_bit(result, lane) == is_one(64 * block + lane, names.size - 1 - at)
  }

  index = names.find(name) else panic("every placeholder is listed")
  digit_rows(names.size - 1 - index, block)
}

// The rows of a block whose numbers have a 1 at this binary digit.
fn digit_rows(digit: Size, block: Size) -> u64 {
  claim every lane in 0..64 { has_bit(result, lane) == is_one(64 * block + lane, digit) }

  match digit {
    0 => 0xaaaa_aaaa_aaaa_aaaa
    1 => 0xcccc_cccc_cccc_cccc
    2 => 0xf0f0_f0f0_f0f0_f0f0
    3 => 0xff00_ff00_ff00_ff00
    4 => 0xffff_0000_ffff_0000
    5 => 0xffff_ffff_0000_0000
    else => if has_bit(u64(block), digit - 6) { u64.max_value() } else { 0 }
  }
}

fn has_bit(word: u64, position: Int) -> Bool { ((word >> position) & 1) == 1 }
