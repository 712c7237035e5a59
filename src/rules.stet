// The rules that a step can follow: the student's own, and the lemmas that are proved. The student
// draws each rule as one step, whose letters are placeholders.
import ./figure { Figure }
import ./formula { Formula }
import ./notation
import ./page { Span, Statement }
import ./soundness { Soundness, holds, soundness_of }

// Several rules may have one name, and a step can then follow any of them. `span` is its bar's,
// or for a lemma, its heading's.
pub type Rule {
  pub readonly name: Text,
  pub readonly span: Span,
  pub readonly premises: List<Premise>,
  pub readonly conclusion: Formula,
  pub readonly soundness: Soundness,
}
  claim @soundness.is_right_for(@premises, @conclusion)
  claim @soundness is :derived(_) or @soundness.keeps_to_limit(@premises, @conclusion)

// `closable` has the patterns of the assumptions that a step may close above this premise.
pub data Premise { pattern: Formula, closable: List<Formula> }

// Returns the rules in the order of their bars, by line and then by column.
pub fn read_rules(text: Str) -> List<Rule> {
  claim if succeeds {
    every rule in result { rule.soundness is not :derived(_) }
  }

  figure.read_figures(text, :rules).map(drawn => read_rule(drawn))
}

// `sources` has the index of each unsound or untried rule that the lemma's proof relies on.
pub fn derived(
  name: Str,
  span: Span,
  premises: [Premise],
  conclusion: Formula,
  sources: [Size],
) -> Rule {
  proved require sources.size > 0
    or every truths: List<Text> { holds(premises, conclusion, truths) }

  Rule { name, span, premises, conclusion, soundness: :derived(sources) }
}

fn read_rule(drawn: Figure) -> Rule {
  stack = drawn.above else panic("every tree ends with a bar")
  span = stack.bar.span
  :solid(name) =
    stack.bar.stroke else fail span.problem("a rule ends with a bar, and not with dots")
  if name.contains("^") {
    fail span.problem("a rule's name can't have a ^, which starts a label in a proof")
  }

  premises = stack.premises.map(premise => read_premise(premise))
  conclusion = read_pattern(drawn.statement)
  soundness = soundness_of(premises, conclusion)
  Rule { name, span, premises, conclusion, soundness }
}

fn read_premise(drawn: Figure) -> Premise {
  var premise = Premise { pattern: read_pattern(drawn.statement), closable: [] }
  stack = drawn.above else return premise
  if stack.bar.stroke is not :dots { fail stack.bar.span.problem("a rule has only one bar") }
  if stack.premises.is_empty() {
    fail stack.bar.span.problem("these dots need an assumption over them, as in [A]")
  }

  for assumptions in stack.premises {
    if assumptions.above is some(extra) {
      fail extra.bar.span.problem("nothing goes over a rule's assumptions")
    }

    premise.closable.append(read_closable(assumptions.statement))
  }

  premise
}

fn read_pattern(statement: Statement) -> Formula {
  if statement.text.starts_with("[") {
    fail statement.span.problem("in a rule, an assumption goes over a : and its premise under that")
  }

  notation.parse_statement(statement)
}

// Reads `[A]` or `[A, B]`.
fn read_closable(statement: Statement) -> List<Formula> {
  inside = statement.text.strip_prefix("[")?.strip_suffix("]")
    else fail statement.span.problem("expected assumptions in brackets, as in [A] or [A, B]")
  notation.parse_list_within(statement, 1, 1 + inside.size)
}
