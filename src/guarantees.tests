// The proofs start from trees and rules that have been read. These tests start from text, and end
// with what's printed.
import random
import ./helpers { classical, lines_in, outline, value }
import ./notation { parse }
import ./page { Problem }
import ./report
import ./rules { read_rules }

const sample: Str = embed "../examples/distribute.proof"

test "the sample rules are sound" {
  truths: List<Str> = [each("A", ""), each("B", ""), each("C", "")]
  for rule in read_rules(classical) {
    expect value(rule.conclusion, truths)
      or rule.premises.any(
        premise => not value(premise.pattern, truths)
          and premise.closable.all(pattern => value(pattern, truths))
      )
  }
}

const formulas = ["P", "Q", "~P", "_|_", "P & Q", "P | Q", "P -> Q", "Q -> P", "~~P"]

// What can be at the edge of a bar that has one, two or three premises.
pub const edges: List<List<Text>> = [
  ["&E", "|I", "->I", "->I^1", "->I^2", "~I^1", "EFQ", "RAA^2"],
  ["&I", "&I^1", "->E", "~E"],
  ["|E", "|E^1", "|E^1,2"],
]

// A proof as it's typed. Its last line is left open, so that it can get a tag.
data Typed { text: Text, conclusion: Text }

// Tries a step at random under assumptions and proofs that were accepted earlier.
fn any_attempt(edit rng: random.Rng, accepted: [Typed], edit tags: Int) -> Typed {
  var branches = "", premises = "", last = ""
  extra_premises = [0, 0, 0, 1, 2][rng.below(5)]
  for _ in 0..=extra_premises {
    if rng.below(2) == 0 and rng.choice(accepted) is some(earlier) {
      // A prefix keeps tags apart when one proof is used twice, and the bars grow to cover them.
      tags += 1
      prefix = "{tags}x"
      renamed =
        earlier.text.replace("@", "@{prefix}").replace("\n-", "\n-{"---".repeat(prefix.size)}")
      branches.add("{renamed} @{tags}\n\n")
      premises.add("{earlier.conclusion} @{tags}  ")
      last = earlier.conclusion
    } else {
      formula = formulas[rng.below(formulas.size)]
      label = rng.below(3)
      premises.add(if label == 0 { "{formula}  " } else { "[{formula}]^{label}  " })
      last = formula
    }
  }

  other = formulas[rng.below(formulas.size)]
  conclusion: Text = match rng.below(4) {
    0 => "({other}) -> ({last})"
    1 => last
    else => other
  }

  choices = edges[extra_premises]
  bar = "{"-".repeat(premises.size)} {choices[rng.below(choices.size)]}"
  Typed { text: "{branches}{premises}\n{bar}\n{conclusion}", conclusion }
}

fn read_sequent(text: Str) -> (List<Formula>, Formula) {
  (given, some(conclusion)) = text.trim().cut_text("|- ") else panic("it's a sequent")
  (given.split(',').filter(part => not part.is_blank()).map(part => parse(part)), parse(conclusion))
}

fn is_valid(assumptions: [Formula], conclusion: Formula) -> Bool {
  rows: List<List<Str>> = [[], ["P"], ["Q"], ["P", "Q"]]
  rows.all(truths => value(conclusion, truths) or not assumptions.all(each => value(each, truths)))
}

test "whatever is printed as proved agrees with the truth tables" {
  rules = read_rules(classical)
  var rng = random.new(1), accepted = List<Typed>(), tags = 0, closing = 0
  for _ in 0..40_000 {
    attempt = any_attempt(edit rng, accepted, edit tags)
    checked = report.check_all(attempt.text, rules, 80)
    (_, proved) = checked.text().cut_text("# Proved:")
    expect checked.has_unproved == (proved is none)
    expect not checked.text().contains("Warning")
    (assumptions, conclusion) = read_sequent(proved else continue)
    expect conclusion == parse(attempt.conclusion)
    expect is_valid(assumptions, conclusion)
    if attempt.text.lines().last_items(2)[0].contains("^") { closing += 1 }
    accepted.push(attempt)
  }

  expect accepted.size > 200 and closing > 10
}

// The sample rules, with about one in eight of their placeholders mistyped.
pub fn with_slips(edit rng: random.Rng) -> Text {
  var text = ""
  for c in classical.replace("RAA", "raa").chars {
    is_slip = c is 'A'..='C' and rng.below(8) == 0
    text.push_char(if is_slip { Char("ABCD"[rng.below(4)]) } else { c })
  }

  text.replace("raa", "RAA")
}

// Reads a warning as the student would, and tries its row on the rule at its place.
fn shows_a_failure(warning: Str, rules: [Rule]) -> Bool {
  (named, some(row)) =
    warning.cut_text(" in the rules, is unsound: it fails when ") else return false
  rule = rules.first_where(
    each => named == "# Warning: {each.name}, at {each.span.line}:{each.span.start}"
  ) else return false
  truths = row.trim_suffix(".").split(',').filter_map(part => part.trim().strip_suffix(" = true"))
  not value(rule.conclusion, truths)
    and rule.premises.all(
      premise => value(premise.pattern, truths)
        or premise.closable.any(each => not value(each, truths))
    )
}

test "with slips in the rules, each false result has a warning, and each warning is true" {
  var rng = random.new(1), false_results = 0, unwarned = 0
  for _ in 0..20 {
    rules = read_rules(with_slips(edit rng))
    var accepted = List<Typed>(), tags = 0
    for _ in 0..1500 {
      attempt = any_attempt(edit rng, accepted, edit tags)
      printed = report.check_all(attempt.text, rules, 80).text()
      warnings = lines_in(printed, [:warning])
      expect warnings.all(warning => shows_a_failure(warning, rules))
      (assumptions, conclusion) = read_sequent(printed.cut_text("# Proved:").1 else continue)
      if not is_valid(assumptions, conclusion) {
        expect not warnings.is_empty()
        false_results += 1
      }

      if warnings.is_empty() { unwarned += 1 }
      accepted.push(attempt)
    }
  }

  expect false_results > 100 and unwarned > 100
}

// Builds up a file of lemmas at random. Most of the attempts that aren't proved are left out.
pub fn any_thesis(edit rng: random.Rng, rules: [Rule]) -> Text {
  var text = "", tags = 0
  for _ in 0..300 {
    attempt = any_attempt(edit rng, [], edit tags)
    [premises, bar, conclusion] = attempt.text.lines() else panic("it's one step")

    // A lemma shares its name with a rule, so later attempts use it without meaning to.
    name = edges[rng.below(2)][0]
    given = premises.split_text("  ").filter(each => not each.is_empty() and rng.below(8) > 0)
    listed = given.map(each => each.trim_prefix("[").cut(']').0).join(", ")
    longer = "{text}Lemma {name}: {listed} |- {conclusion}\n{premises}\n{bar}\n{conclusion}\n"
    if rng.below(30) == 0
        or last_section(report.check_all(longer, rules, 80).text()).contains("# Proved") {
      text = longer
    }
  }

  text
}

fn last_section(printed: Str) -> Str {
  printed.cut_last_text("# Proof ").1 else panic("it has one")
}

test "through any lemmas, each false result has a warning, and the report checks the same again" {
  var rng = random.new(1), false_results = 0, by_lemma = 0
  for round in 0..40 {
    rules = read_rules(if round == 0 { classical } else { with_slips(edit rng) })
    printed = report.check_all(any_thesis(edit rng, rules), rules, 1 + rng.below(40)).text()
    expect lines_in(report.check_all(printed, rules, 80).text(), [:heading, :last_line])
      == lines_in(printed, [:heading, :last_line])
    for section in printed.split_text("\n\n# Proof ") {
      (assumptions, conclusion) = read_sequent(section.cut_text("# Proved:").1 else continue)
      warnings = lines_in(section, [:warning])
      expect warnings.all(warning => shows_a_failure(warning, rules))
      if not is_valid(assumptions, conclusion) {
        expect not warnings.is_empty()
        false_results += 1
      }

      alone = section.cut('\n').1 else panic("it has a drawing")
      if report.check_all(alone, rules, 80).has_unproved { by_lemma += 1 }
    }
  }

  expect false_results > 20 and by_lemma > 20
}

const damage = [
  "",
  " ",
  "  ",
  "\n",
  "-",
  "---",
  "─",
  ">",
  "[",
  "]",
  "^",
  "@",
  ",",
  ":",
  "#",
  "(",
  "¬",
  "雨",
  "\u{301}",
  "(!1)",
]

fn text_of(chars: [Char]) -> Text { chars.map(c => "{c}").join("") }

test "a damaged file is checked or refused, and what's checked can be read again" (
  edits: List<(u16, u8, Bool)>,
) {
  var texts = [classical.char_list(), sample.char_list()]
  for (position, piece, in_rules) in edits.first_items(4) {
    edit chars = texts[if in_rules { 0 } else { 1 }]
    at = Int(position) * 7919 % chars.size
    _ = chars.remove(at)
    for c in damage[Int(piece) % damage.size].chars { chars.insert(at, c) }
  }

  rules_text = text_of(texts[0])
  proof_text = text_of(texts[1])
  rules = read_rules(rules_text) catch Problem(_) { return }
  first = report.check_all(proof_text, rules, 40) catch Problem(_) { return }
  expect report.check_all(first.text(), rules, 40).has_unproved == first.has_unproved
  expect proofs.read_proofs(first.text()).map(tree => outline(tree))
    == proofs.read_proofs(proof_text).map(tree => outline(tree))
}
