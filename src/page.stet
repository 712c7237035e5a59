// Finds the statements, bars and headings in a file, and the columns that they take up.
//
// Their text is put in Unicode's composed form, so that how an accent was typed makes no
// difference.
import unicode
import ./source { SourceLine }

// Lines and columns count from 1, and columns are those on the screen. `end` is just past the span.
pub data Span { line: Int, start: Int, end: Int }

// Something that keeps a file from being read. A faulty step isn't one of these.
pub data Problem { line: Int, column: Int, message: Text }

pub data Statement { span: Span, text: Text }

// The span covers the stroke alone, and not the words at its edge.
pub data Bar { span: Span, stroke: Stroke }

// In a rule, dots join a premise to the assumptions that it may rest on.
pub type Stroke = solid(edge: Text) | dots

pub data Row { statements: List<Statement> = [], bars: List<Bar> = [] }

// Only a file of proofs has headings, or is refused where comments cut a tree.
pub type FileKind = rules | proofs

// Anything that's typed on a page. Claims count these, to say that none is lost or repeated.
pub type Item = statement(Statement) | bar(Bar)

pub spec fn Statement.copies(self, item: Item) -> Int {
  if item is :statement(statement) and statement == self { 1 } else { 0 }
}

pub spec fn Bar.copies(self, item: Item) -> Int {
  if item is :bar(bar) and bar == self { 1 } else { 0 }
}

pub spec fn Row.copies(self, item: Item) -> Int {
  @statements.sum(statement => statement.copies(item)) + @bars.sum(bar => bar.copies(item))
}

pub spec fn in_rows(item: Item, rows: [Row]) -> Int { rows.sum(row => row.copies(item)) }

pub spec fn Row.is_on(self, line: Int) -> Bool {
  (every statement in @statements { statement.span.line == line })
    and every bar in @bars { bar.span.line == line }
}

// The least number of spaces between two things on a line.
pub const gap = 2

// Fewer dashes than this could be part of an arrow.
pub const min_bar_width = 3

// The first word of a line that states a lemma.
pub const heading_word = "Lemma"

// No formula starts like this, so it was meant for a bar.
const near_misses = ["--", "- ", "─", "==", "__"]

pub fn Span.problem(self, message: Str) -> Problem {
  Problem { line: @line, column: @start, message }
}

pub fn Statement.problem_at(self, offset: Size, message: Str) -> Problem {
  Problem { line: @span.line, column: @span.start + width_of(@text[..offset]), message }
}

pub fn Row.is_blank(self) -> Bool { @statements.is_empty() and @bars.is_empty() }

pub fn overlaps(a: Span, b: Span) -> Bool { max(a.start, b.start) < min(a.end, b.end) }

pub fn width_of(text: Str) -> Int { unicode.display_width(text) }

// What's drawn after the name of a faulty step.
pub fn mark(number: Int) -> Text { "(!{number})" }

// A line with only a comment gives a blank row. So does a heading, in a file of proofs.
pub fn read_rows(text: Str, kind: FileKind) -> List<Row> {
  claim if succeeds {
    every index, row in result { row.is_on(index + 1) }
  }

  var rows = List<Row>(), watch = CutWatch {}
  for index, typed in text.lines() {
    line = SourceLine(typed, index + 1)
    line.refuse_unclear_drawing()
    drawn = line.drawn
    row = if kind is :proofs and is_heading(drawn) { Row {} } else { read_row(drawn, line.number) }
    line.refuse_unclear_comment()
    if kind is :proofs { watch.refuse_cut(line, row) }
    rows.push(row)
  }

  rows
}

// Is shown each line in turn. It keeps the formulas of the last one that wasn't only a comment, and
// the # of the first comment line since then.
type CutWatch { formulas: List<Span> = [], first_comment: Span? = none }

// If only comments stand between a formula and a bar, the bar could go on with the proof above, or
// begin another.
fn CutWatch.refuse_cut(edit self, line: SourceLine, row: Row) {
  if line.is_only_comment() {
    if @first_comment is none { @first_comment = line.comment_sign() }
    return
  }

  if @first_comment is some(comment)
      and @formulas.any(formula => row.bars.any(bar => overlaps(formula, bar.span))) {
    fail comment.problem(
      "this comment is between a formula and a bar, so move it, or add a blank line if the bar begins another proof"
    )
  }

  @first_comment = none
  @formulas.clear()
  for statement in row.statements { @formulas.push(statement.span) }
}

// `drawn` is a line without its comment.
pub fn is_heading(drawn: Str) -> Bool {
  rest = drawn.trim_start().strip_prefix(heading_word) else return false
  rest.chars.first() is some(next)
    and (next.is_space() or next == ':')
    and rest.has(':')
    and split_at_dashes(rest) is none
}

// Returns each heading whole, whatever spaces it has inside.
pub fn find_headings(text: Str) -> List<Statement> {
  var found = List<Statement>()
  for index, typed in text.lines() {
    line = SourceLine(typed, index + 1)
    drawn = line.drawn
    if not is_heading(drawn) { continue }
    line.refuse_unclear_drawing()
    words = drawn.trim_start()
    start = 1 + drawn.size - words.size
    span = Span { line: line.number, start, end: start + width_of(words) }
    found.push(Statement { span, text: unicode.nfc(words) })
  }

  found
}

fn read_row(text: Str, line: Int) -> Row {
  claim if succeeds { result.is_on(line) }

  var row = Row {}, column = 1
  for part in text.split_text(" ".repeat(gap)) {
    words = part.trim_start()
    start = column + part.size - words.size
    span = Span { line, start, end: start + width_of(words) }
    column = span.end + gap
    if words.is_empty() { continue }
    if read_bar(words, span) is some(bar) {
      row.bars.push(bar)
    } else {
      row.statements.push(Statement { span, text: unicode.nfc(words) })
    }
  }

  row
}

fn read_bar(words: Str, span: Span) -> Bar? {
  if words == ":" or words == "⋮" { return Bar { span, stroke: :dots } }
  (left, dashes, right) = split_at_dashes(words) else {
    if near_misses.any(start => words.starts_with(start)) {
      fail span.problem("a bar is three or more of - or ─")
    }

    return none
  }

  if split_at_dashes(right) is not none {
    fail span.problem("two bars need two spaces between them")
  }

  if not left.is_empty() and not right.is_empty() {
    fail span.problem("a bar has words at one edge only, and two spaces around it otherwise")
  }

  edge = unicode.nfc(without_marks("{left}{right}"))
  if edge.is_empty() {
    fail span.problem("this bar needs a rule's name, at most one space from its edge")
  }

  start = span.start + width_of(left)
  Bar { span: Span { ..span, start, end: start + width_of(dashes) }, stroke: :solid(edge) }
}

// Marks are ignored, so that a redrawn proof can be mended and checked again.
fn without_marks(edge: Str) -> Text { edge.words().filter(word => not is_mark(word)).join(" ") }

fn is_mark(word: Str) -> Bool {
  word.strip_prefix("(!")?.strip_suffix(")")?.parse_digits(10) is not none
}

// Returns the first run of dashes that's long enough for a bar, and the text on each side of it.
fn split_at_dashes(words: Str) -> (Str, Str, Str)? {
  var at: Size = 0
  while at < words.size {
    start = at + unicode.split_prefix_where(words[at..], c => not is_dash(c)).0.size
    (dashes, after) = unicode.split_prefix_where(words[start..], is_dash)
    at = start + dashes.size
    if dashes.char_count() >= min_bar_width {
      // In `----->I`, the last dash belongs to the rule's name.
      end = if dashes.ends_with("-") and after.starts_with(">") { at - 1 } else { at }
      return (words[..start], words[start..end], words[end..])
    }
  }

  none
}

fn is_dash(c: Char) -> Bool { c is '-' | '─' }
