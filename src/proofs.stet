// Reads the student's proofs from their figures.
import ./branches
import ./figure { Figure, Stack }
import ./formula { Formula, Style }
import ./notation { meaning }
import ./page { Bar, Span, Statement }

part claim_helpers/proofs

pub type Proof = assumption(Assumption) | step(Step)

// Only an assumption with a label, as in `[P]^1`, can be closed.
pub data Assumption { formula: Formula, label: Text?, span: Span }

// `labels` are those of the assumptions that the step closes, and `span` is its bar's.
pub data Step {
  rule_name: Text,
  labels: List<Text>,
  premises: List<Proof>,
  conclusion: Formula,
  span: Span,
}

pub fn Proof.formula(self) -> Formula {
  match self {
    :assumption(assumption) => assumption.formula
    :step(step) => step.conclusion
  }
}

pub fn Proof.last_line(self) -> Int {
  match self {
    :assumption(assumption) => assumption.span.line
    :step(step) => step.span.line + 1
  }
}

pub fn Assumption.show(self, style: Style) -> Text {
  shown = @formula.show(style)
  if @label is some(label) { "[{shown}]^{label}" } else { shown }
}

// The proof has a step for each bar of the figure, with the same premises in the same order, and
// each of its formulas, names and labels is the one that's written there.
spec fn Proof.is_read_from(self, drawn: Figure) -> Bool {
  match self {
    :assumption(assumption) => drawn.above is none and assumption.is_read_from(drawn.statement)
    :step(step) => drawn.above is some(stack) and step.is_read_from(drawn.statement, stack.value)
  }
}

spec fn Step.is_read_from(self, statement: Statement, stack: Stack) -> Bool {
  meaning(statement.text) == @conclusion
    and @has_edge_of(stack.bar)
    and @span == stack.bar.span
    and @premises.size == stack.premises.size
    and every i, premise in @premises { premise.is_read_from(stack.premises[i]) }
}

spec fn Step.has_edge_of(self, bar: Bar) -> Bool {
  :solid(edge) = bar.stroke else return false
  (name, after_name) = edge.cut('^')
  listed = after_name else return @rule_name == name.trim() and @labels.is_empty()
  @rule_name == name.trim() and are_listed(@labels, listed.parts(','))
}

spec fn are_listed(labels: [Text], parts: [[u8]]) -> Bool {
  (every label in labels {
    any part in parts { label == part.trim() }
  })
    and every part in parts {
      any label in labels { label == part.trim() }
    }
}

spec fn Assumption.is_read_from(self, statement: Statement) -> Bool {
  label = @label else return @span == statement.span and meaning(statement.text) == @formula
  (opening, after) = statement.text.cut(']')
  @span == statement.span
    and opening.starts_with("[")
    and meaning(opening[1..]) == @formula
    and after == "^{label}".bytes
}

spec fn Proof.has_step_at(self, span: Span) -> Bool {
  self is :step(step)
    and (step.span == span or any premise in step.premises { premise.has_step_at(span) })
}

pub fn read_proofs(text: Str) -> List<Proof> {
  claim if succeeds {
    branches.join(figure.read_figures(text, :proofs)) returns joined
      and result.size == joined.size
      and every i, tree in result { tree is :step(_) and tree.is_read_from(joined[i]) }
  }

  // No bar on the page escapes being checked, wherever its branch was drawn.
  claim if succeeds {
    every row in page.read_rows(text, :proofs) {
      every bar in row.bars {
        any tree in result { tree.has_step_at(bar.span) }
      }
    }
  }

  figures = figure.read_figures(text, :proofs)
  joined = branches.join(figures)
  trees = joined.map(drawn => read_proof(drawn))
  proof bars_become_steps(page.read_rows(text, :proofs), figures, joined, trees)
  trees
}

fn read_proof(drawn: Figure) -> Proof {
  claim if succeeds { result.is_read_from(drawn) }

  stack = drawn.above else return :assumption(read_assumption(drawn.statement))
  :step(read_step(drawn.statement, stack.value))
}

fn read_step(statement: Statement, stack: Stack) -> Step {
  claim if succeeds { result.is_read_from(statement, stack) }

  span = stack.bar.span
  :solid(edge) = stack.bar.stroke else fail span.problem(
    "dots are only for rules (to continue a branch elsewhere, write P @name)"
  )
  (name, after_name) = edge.cut('^')
  if name.is_empty() {
    fail span.problem("this bar needs a rule's name before the ^")
  }

  labels: List<Text> = if after_name is some(listed) { read_labels(listed, span) } else { [] }
  if statement.text.starts_with("[") {
    fail statement.span.problem("an assumption can't have a bar over it")
  }

  Step {
    rule_name: name.trim(),
    labels,
    premises: stack.premises.map(premise => read_proof(premise)),
    conclusion: notation.parse_statement(statement),
    span,
  }
}

fn read_labels(listed: Str, span: Span) -> List<Text> {
  claim if succeeds { are_listed(result, listed.parts(',')) }

  var labels = List<Text>()
  for done, label in listed.split(',').list() {
    invariant are_listed(labels, listed.parts(',')[..done])

    if not notation.is_label(label.trim()) {
      fail span.problem("expected labels after the ^, as in ->I^1 or |E^2,3")
    }

    labels.push_unique(label.trim())
  }

  labels
}

fn read_assumption(statement: Statement) -> Assumption {
  claim if succeeds { result.is_read_from(statement) }

  Statement { text, span } = statement
  if not text.starts_with("[") {
    return Assumption { formula: notation.parse_statement(statement), label: none, span }
  }

  (opening, after) = text.cut(']')
  formula = notation.parse_within(statement, 1, opening.size)
  if after?.strip_prefix("^") is some(label) and notation.is_label(label) {
    return Assumption { formula, label, span }
  }

  fail statement.problem_at(opening.size, "expected ] and a label, as in [P]^1")
}
