// Describes the one line of a text, with each thing's columns.
pub fn found(text: Str) -> List<Text> {
  [row] = read_rows(text, :rules) else panic("the tests have one line each")
  row.statements.map(statement => "{statement.span.start}..{statement.span.end} {statement.text}")
    + row.bars.map(bar => match bar.stroke {
      :solid(edge) => "{bar.span.start}..{bar.span.end} bar {edge}"
      :dots => "{bar.span.start}..{bar.span.end} dots"
    })
}

test "two spaces separate statements, and one doesn't" {
  expect found(" P & Q  R   P -> R     S") == ["2..7 P & Q", "9..10 R", "13..19 P -> R", "24..25 S"]
}

test "columns are counted as they appear on the screen" {
  expect found("φ ∧ ψ  雨  P") == ["1..6 φ ∧ ψ", "8..10 雨", "12..13 P"]
}

test "a bar's name is at either edge, and is no part of its width" {
  expect found("----- &I  ───∧E") == ["1..6 bar &I", "11..14 bar ∧E"]
  expect found("->I^1 ----  and intro ---") == ["7..11 bar ->I^1", "23..26 bar and intro"]
  expect found("----->I") == ["1..5 bar ->I"]
  expect found(":  ⋮") == ["1..2 dots", "4..5 dots"]
}

test "a fault's mark is no part of a name" {
  expect found("--- ->I^1 (!12)  --- (!I)") == ["1..4 bar ->I^1", "18..21 bar (!I)"]
}

test "a line that could be read in two ways is refused" {
  expect found("¬P\tQ") fails Problem {
    line: 1,
    column: 3,
    message: "a tab makes the columns unclear, so use plain spaces",
  }

  expect found(each("P\u{a0}Q", "P\u{1b}[0m", "P\rQ")) fails Problem { column: 2, .. }
  expect found("--- &I --- &E") fails Problem {
    message: "two bars need two spaces between them",
    ..,
  }

  expect found("  P --- &I") fails Problem { column: 3, .. }
}

test "a bar that's mistyped is reported as a bar" {
  expect found(each("-- &E", "- &E", "──&E", "===== &E", "_____ &E")) fails Problem {
    message: "a bar is three or more of - or ─",
    ..,
  }

  expect found(each("-----", "-----  &E", "----- (!1)")) fails Problem {
    message: "this bar needs a rule's name, at most one space from its edge",
    ..,
  }
}

// Something to type, with its width and the columns, counted from 0, that it should be found at.
table Sample | typed: Str    | width: Int | start: Int | end: Int | found_as: Str {
  letter     | "P"           | 1          | 0          | 1        | "P"
  arrow      | "[P -> Q]^1"  | 10         | 0          | 10       | "[P -> Q]^1"
  wide       | "雨 ∧ φ @a"   | 9          | 0          | 9        | "雨 ∧ φ @a"
  name_after | "--- ∧E (!2)" | 11         | 0          | 3        | "bar ∧E"
  name_first | "雨 I ────"   | 9          | 5          | 9        | "bar 雨 I"
  name_joins | "---->I"      | 6          | 0          | 3        | "bar ->I"
}

test "all that's typed on a line is found once, at its columns" (samples: List<(Sample, u8)>) {
  var line = "", column = 1, statements = List<Text>(), bars = List<Text>()
  for (sample, spaces) in samples {
    indent = Int(spaces) % 5
    line.add("{" ".repeat(indent)}{sample.typed}  ")
    column += indent
    wanted = "{column + sample.start}..{column + sample.end} {sample.found_as}"
    if sample.found_as.starts_with("bar") { bars.push(wanted) } else { statements.push(wanted) }
    column += sample.width + 2
  }

  expect found("{line}\n") == statements + bars
}
