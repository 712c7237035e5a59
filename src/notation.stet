// Reads a formula from one line of text.
//
// "not" binds tightest, then "and", then "or", then "implies". "implies" groups to the right, and
// the other two to the left.
import scan { Scanner }
import unicode
import ./formula { Formula, Style, binary, negation }
import ./page { Statement }
import ./source { SourceLine }

// `offset` counts bytes from the start of the text.
pub data BadFormula { offset: Size, message: Text }

table Sign    | word: Str | symbols: [Str] {
  negation    | "not"     | ["~", "¬", "!"]
  conjunction | "and"     | ["&", "∧", `/\`]
  disjunction | "or"      | ["|", "∨", `\/`]
  implication | "implies" | ["->", "→", "=>", "⊃"]
  falsum      | "false"   | ["_|_", "⊥"]
}

// What a message suggests, unless it's told otherwise, if the text goes on after a whole formula.
const next_premise = "two spaces before the next premise"

pub fn parse_statement(statement: Statement) -> Formula {
  claim if succeeds { meaning(statement.text) == result }

  parse_within(statement, 0, statement.text.size)
}

// Reads the formula between two byte offsets of a statement, and reports a mistake at its column.
pub fn parse_within(
  statement: Statement,
  start: Size,
  end: Size,
  may_follow: Str = next_premise,
) -> Formula {
  claim if succeeds { meaning(statement.text[start..end]) == result }

  parse(statement.text[start..end], may_follow) catch bad {
    fail statement.problem_at(start + bad.offset, bad.message)
  }
}

// The same, for one or more formulas with commas between them.
pub fn parse_list_within(
  statement: Statement,
  start: Size,
  end: Size,
  may_follow: Str = next_premise,
) -> List<Formula> {
  var formulas = List<Formula>(), at = start
  for part in statement.text[start..end].split(',') {
    formulas.push(parse_within(statement, at, at + part.size, may_follow))
    at += part.size + 1
  }

  formulas
}

// Claims name this in place of `parse`, which isn't proved to return.
pub fn meaning(text: Str) -> Formula? {
  parse(text) catch _ { return none }
}

pub fn parse(text: Str, may_follow: Str = next_premise) -> Formula {
  var input = scan.new(text)
  formula = implication(edit input)
  if input.skip_to_token() is not none { fail expected(input, "a connective, or {may_follow}") }

  formula
}

// Output uses the signs of print only if the student does.
pub fn style_of(text: Str) -> Style {
  for index, typed in text.lines() {
    if has_sign_of_print(SourceLine(typed, index + 1).drawn) { return :unicode }
  }

  :ascii
}

fn has_sign_of_print(drawn: Str) -> Bool {
  drawn.chars.any(c => c is '¬' | '∧' | '∨' | '→' | '⊃' | '⊥' | '─')
    or (page.is_heading(drawn) and drawn.contains("⊢"))
}

// Whether this can follow the ^ of an assumption, or the @ of a branch.
pub fn is_label(text: Str) -> Bool {
  not text.is_empty() and text.chars.all(c => c is '0'..='9' | 'a'..='z' | 'A'..='Z')
}

fn implication(edit input: Scanner) -> Formula {
  left = disjunction(edit input)
  if eat(edit input, :implication) {
    binary(:implication, left, implication(edit input))
  } else {
    left
  }
}

fn disjunction(edit input: Scanner) -> Formula {
  var formula = conjunction(edit input)
  while eat(edit input, :disjunction) {
    formula = binary(:disjunction, formula, conjunction(edit input))
  }

  formula
}

fn conjunction(edit input: Scanner) -> Formula {
  var formula = operand(edit input)
  while eat(edit input, :conjunction) {
    formula = binary(:conjunction, formula, operand(edit input))
  }

  formula
}

fn operand(edit input: Scanner) -> Formula {
  if eat(edit input, :negation) { return negation(operand(edit input)) }
  if eat(edit input, :falsum) { return :falsum }
  if input.eat_token("(") {
    inner = implication(edit input)
    if not input.eat_token(")") { fail expected(input, "a connective or )") }
    return inner
  }

  name = next_word(input)
  if name.is_empty() or Sign.all.any(sign => sign.word == name) {
    fail expected(input, "a formula")
  }

  // Redrawn by itself, it would share no column with its bar.
  if page.width_of(name) == 0 { fail expected(input, "a letter that takes up a column") }

  _ = input.eat(name)
  :letter(name)
}

// Skips any spaces, and then consumes the sign if it comes next, however it's spelled.
fn eat(edit input: Scanner, sign: Sign) -> Bool {
  _ = input.skip_to_token()
  if next_word(input) == sign.word { return input.eat(sign.word) }
  sign.symbols.any(symbol => input.eat(symbol))
}

// Returns the word that comes next, such as `P`, `φ₁` or `q_2'`, or "" if there's none.
fn next_word(input: Scanner) -> Str {
  if input.peek() is not some(first) or not unicode.is_letter(first) { return "" }
  unicode.split_prefix_where(input.rest, continues_word).0
}

fn continues_word(c: Char) -> Bool {
  unicode.is_letter(c)
    or c is '0'..='9' | '₀'..='₉' | '_' | '\'' | '′'
    or unicode.category(c) is :nonspacing_mark | :spacing_mark
}

fn expected(input: Scanner, what: Str) -> BadFormula {
  BadFormula { offset: input.offset(), message: "expected {what}" }
}
