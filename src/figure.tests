import server/scenarios
import ./helpers { short_rules }
import ./main { expect_refused }

// Writes a figure as `name(premise, premise) conclusion`.
pub fn outline(figure: Figure) -> Text {
  stack = figure.above else return figure.statement.text
  name: Str = match stack.bar.stroke {
    :solid(edge) => edge
    :dots => "dots"
  }

  premises = stack.premises.map(premise => outline(premise)).join(", ")
  "{name}({premises}) {figure.statement.text}"
}

fn outlines(lines: [Str]) -> List<Text> {
  read_figures(lines.join("\n"), :rules).map(figure => outline(figure))
}

test "the bars' widths decide which premises they have" {
  expect outlines([
    "A      B      C",
    "--------x   ---y",
    "  D          E",
    "  ------------z",
    "       F",
  ]) == ["z(x(A, B) D, y(C) E) F"]
  expect outlines([
    "A      B      C",
    "---x   --------y",
    "  D          E",
    "  ------------z",
    "       F",
  ]) == ["z(x(A) D, y(B, C) E) F"]
}

test "one column in common is enough, and touching isn't" {
  expect outlines(["ABC  DEF", "  ----x", "     GHI"]) == ["x(ABC, DEF) GHI"]
  expect outlines(["ABC", "   ---x", "    D"]) fails Problem { line: 1, column: 1, .. }
}

test "a premise over a rule's name isn't over its bar" {
  expect outlines(["A    B", "--- name", " C"]) fails Problem { line: 1, column: 6, .. }
}

test "a bar can have no premises" { expect outlines(["---x", " A"]) == ["x() A"] }

test "trees can end side by side, or follow a blank line or a comment" {
  expect outlines([
    "       A",
    "       :",
    " B     C",
    "---x  ---y",
    " D     E",
    "# next",
    " F",
    "---z",
    " G",
  ]) == ["x(B) D", "y(dots(A) C) E", "z(F) G"]
}

test "a branch that misses its bar doesn't pass for a tree of its own" {
  expect outlines([
    "       A",
    "      ---x",
    " B     C",
    "---y",
    " D",
  ]) fails Problem { line: 3, column: 8, .. }
}

test "a premise over two bars is refused" {
  expect outlines(["A & B & C", "---x  ---y", " D     E"]) fails Problem {
    line: 1,
    column: 1,
    message: "this premise is over 2 bars, and can only belong to one",
  }
}

test "each bar has one conclusion of its own" {
  expect outlines([" A", "---x"]) fails Problem {
    line: 2,
    message: "this bar has no conclusion under it",
    ..,
  }

  expect outlines([" A", "---x", "", " B"]) fails Problem { line: 2, .. }
  expect outlines([" A", "---x", "---y", " B"]) fails Problem { line: 2, .. }
  expect outlines([" A", "-----x", "B  C"]) fails Problem { line: 2, .. }
  expect outlines([" A     B", "---x  ---y", "C & D & E"]) fails Problem { line: 3, .. }
}

test "a statement on its own is refused" {
  expect outlines(["A", "", "---x", " B"]) fails Problem { line: 1, .. }
  expect outlines([" A", "---x", " B     C"]) fails Problem { line: 3, column: 8, .. }
}

fn all_spans(figure: Figure) -> List<Span> {
  stack = figure.above else return [figure.statement.span]
  [figure.statement.span, stack.bar.span] + stack.premises.flat_map(premise => all_spans(premise))
}

test "on every small page that's accepted, each statement and bar is in the trees once" {
  lines = ["", " A", " A     B", "       B", "A & B & C", "---x", "---x  ---y", "---------x"]
  var accepted = 0
  for number in 0..lines.size.pow(5) {
    text = List.filled_by(5, at => lines[number / lines.size.pow(at) % lines.size]).join("\n")
    figures = read_figures(text, :rules) catch Problem(_) { continue }
    on_page = page.read_rows(text, :rules)
      .flat_map(row => row.statements.map(each => each.span) + row.bars.map(bar => bar.span))
    in_trees = figures.flat_map(figure => all_spans(figure))
    expect in_trees.size == on_page.size and on_page.all(span => in_trees.has(span))
    accepted += 1
  }

  expect accepted > 200
}

test "a premise over two bars exits with 2" with scenarios {
  typed = "P & Q & R & S\n----- &E  ----- &E\n  P         S\n"
  expect_refused(short_rules, typed, "standard input:1:1", "this premise is over 2 bars")
}
