// Reads the student's proofs from their figures.
import ./branches
import ./figure { Figure, Stack }
import ./formula { Formula, Style }
import ./notation
import ./page { Span, Statement }

pub type Proof = assumption(Assumption) | step(Step)

// Only an assumption with a label, as in `[P]^1`, can be closed.
pub data Assumption { formula: Formula, label: Text?, span: Span }

// `labels` are those of the assumptions that the step closes, and `span` is its bar's.
pub data Step {
  rule: Text,
  labels: List<Text>,
  premises: List<Proof>,
  conclusion: Formula,
  span: Span,
}

pub fn Proof.formula(self) -> Formula {
  match self {
    :assumption(assumption) => assumption.formula
    :step(step) => step.conclusion
  }
}

pub fn Assumption.show(self, style: Style) -> Text {
  shown = @formula.show(style)
  if @label is some(label) { "[{shown}]^{label}" } else { shown }
}

pub fn read_proofs(text: Str) -> List<Proof> {
  branches.join(figure.read_figures(text)).map(drawn => read_proof(drawn))
}

fn read_proof(drawn: Figure) -> Proof {
  stack = drawn.above else return :assumption(read_assumption(drawn.statement))
  :step(read_step(drawn.statement, stack.value))
}

fn read_step(statement: Statement, stack: Stack) -> Step {
  span = stack.bar.span
  :solid(edge) = stack.bar.stroke else fail span.problem(
    "dots are only for rules (to continue a branch elsewhere, write P @name)"
  )
  (name, after_name) = edge.cut('^')
  if name.is_empty() {
    fail span.problem("this bar needs a rule's name before the ^")
  }

  var labels = List<Text>()
  if after_name is some(listed) {
    for label in listed.split(',') {
      if not notation.is_label(label.trim()) {
        fail span.problem("expected labels after the ^, as in ->I^1 or |E^2,3")
      }

      labels.push_unique(label.trim())
    }
  }

  if statement.text.starts_with("[") {
    fail statement.span.problem("an assumption can't have a bar over it")
  }

  Step {
    rule: name.trim(),
    labels,
    premises: stack.premises.map(premise => read_proof(premise)),
    conclusion: notation.parse_within(statement, 0, statement.text.size),
    span,
  }
}

fn read_assumption(statement: Statement) -> Assumption {
  Statement { text, span } = statement
  if not text.starts_with("[") {
    return Assumption { formula: notation.parse_within(statement, 0, text.size), label: none, span }
  }

  (opening, after) = text.cut(']')
  formula = notation.parse_within(statement, 1, opening.size)
  if after?.strip_prefix("^") is some(label) and notation.is_label(label) {
    return Assumption { formula, label, span }
  }

  fail statement.problem_at(opening.size, "expected ] and a label, as in [P]^1")
}
