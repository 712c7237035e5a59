// Describes the one line of a text, with each thing's columns.
fn found(text: Str) -> List<Text> {
  [row] = read_rows(text) else panic("the tests have one line each")
  row.statements.map(statement => "{statement.span.start}..{statement.span.end} {statement.text}")
    + row.bars.map(bar => match bar.stroke {
      :solid(edge) => "{bar.span.start}..{bar.span.end} bar {edge}"
      :dots => "{bar.span.start}..{bar.span.end} dots"
    })
}

test "two spaces separate statements, and one doesn't" {
  expect found(" P & Q  R   P -> R     S") == ["2..7 P & Q", "9..10 R", "13..19 P -> R", "24..25 S"]
}

test "columns are counted as they appear on the screen" {
  expect found("φ ∧ ψ  雨  P") == ["1..6 φ ∧ ψ", "8..10 雨", "12..13 P"]
}

test "a bar's name is at either edge, and is no part of its width" {
  expect found("----- &I  ───∧E") == ["1..6 bar &I", "11..14 bar ∧E"]
  expect found("->I^1 ----  and intro ---") == ["7..11 bar ->I^1", "23..26 bar and intro"]
  expect found("----->I") == ["1..5 bar ->I"]
  expect found(":  ⋮") == ["1..2 dots", "4..5 dots"]
}

test "a fault's mark is no part of a name" {
  expect found("--- ->I^1 (!12)  --- (!I)") == ["1..4 bar ->I^1", "18..21 bar (!I)"]
}

test "comments and line endings are ignored" {
  expect found("\u{feff}P\t# a\tcomment --- \r\n") == ["1..2 P"]
  expect found("  # only a comment").is_empty()
}

test "a line that could be read in two ways is refused" {
  expect found("¬P\tQ") fails Problem {
    line: 1,
    column: 3,
    message: "a tab makes the columns unclear, so use plain spaces",
  }

  expect found(each("P\u{a0}Q", "P\u{1b}[0m", "P\rQ")) fails Problem { column: 2, .. }
  expect found("--- &I --- &E") fails Problem {
    message: "two bars need two spaces between them",
    ..,
  }

  expect found("  P --- &I") fails Problem { column: 3, .. }
}

test "a bar that's mistyped is reported as a bar" {
  expect found(each("-- &E", "- &E", "──&E", "===== &E", "_____ &E")) fails Problem {
    message: "a bar is three or more of - or ─",
    ..,
  }

  expect found(each("-----", "-----  &E", "----- (!1)")) fails Problem {
    message: "this bar needs a rule's name, at most one space from its edge",
    ..,
  }
}
