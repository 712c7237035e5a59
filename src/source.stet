// Cuts a line of a file into what's drawn and its comment, and refuses the characters that would
// make it read differently from how it looks.
import unicode
import ./page { Problem, Span, width_of }

pub type SourceLine {
  pub readonly number: Int,
  pub readonly drawn: Str,  // The line without its comment, or any spaces at its end.
  before: Str,              // All that precedes its first #.
  comment: Str?,            // All that follows that.
}

pub fn SourceLine.new(text: Str, number: Int) -> SourceLine {
  (before, comment) = text.cut('#')
  SourceLine { number, drawn: before.trim_end(), before, comment }
}

pub fn SourceLine.is_only_comment(self) -> Bool { @comment is not none and @drawn.is_empty() }

// Where the comment's # is, or would be.
pub fn SourceLine.comment_sign(self) -> Span {
  start = 1 + width_of(@before)
  Span { line: @number, start, end: start + 1 }
}

pub fn SourceLine.refuse_unclear_drawing(self) {
  if @drawn.is_empty() { return }

  // A tab looks different in each editor, so any guess at its width could put a premise on the
  // wrong bar.
  @refuse_first(@drawn, 1, has_unclear_width, c => {
    what = if c == '\t' { "a tab" } else { "an invisible character" }
    "{what} makes the columns unclear, so use plain spaces"
  })

  // Two names that look the same would differ, and a right step would be marked as faulty.
  @refuse_first(@drawn, 1, is_invisible, c => {
    "there's an invisible character here, U+{Int(c).hex(4).upper_ascii()}, so delete it"
  })

  // `R#1` and `R#2` would both be read as `R`.
  if @has_touching_comment() {
    fail @comment_sign()
      .problem("a name or a formula can't have a #, and a comment needs a space before it")
  }
}

// An editor could show the rest of the comment as lines of a proof, which would go unchecked.
pub fn SourceLine.refuse_unclear_comment(self) {
  comment = @comment else return
  @refuse_first(comment.trim_end(), @comment_sign().end, is_line_break, _ => {
    "only some editors end the line here, so use a plain line ending"
  })
}

fn SourceLine.has_touching_comment(self) -> Bool {
  @comment is not none and @before.bytes.last() is some(last) and not last.is_space()
}

// `text` is the part of the line that begins at `column`.
fn SourceLine.refuse_first(
  self,
  text: Str,
  column: Int,
  is_refused: fn(Char) -> Bool,
  message: fn(Char) -> Text,
) {
  (accepted, rest) = unicode.split_prefix_where(text, c => not is_refused(c))
  found = rest.chars.first() else return
  fail Problem { line: @number, column: column + width_of(accepted), message: message(found) }
}

fn has_unclear_width(c: Char) -> Bool { c != ' ' and (c.is_space() or c.is_unsafe_to_print()) }

fn is_invisible(c: Char) -> Bool {
  unicode.is_default_ignorable(c) or unicode.category(c) is :format
}

fn is_line_break(c: Char) -> Bool { c is '\n'..='\r' | '\u{85}' | '\u{2028}' | '\u{2029}' }
