// What the tests of several modules share.
import ./formula { Formula }
import ./proofs { Proof }

pub const classical: Str = embed "../examples/classical.rules"

// Some of the classical rules. There are none for "not".
pub const short_rules = """
  A    B       A & B       A & B         A         _|_
  ------ &I    ----- &E    ----- &E    ----- |I    --- EFQ
  A & B          A           B         B | A        A

   [A]                                   [A]  [B]
    :                                     :    :
    B           A -> B    A        A | B  C    C
  ------ ->I    ----------- ->E    ------------- |E
  A -> B             B                  C
  """

// Types a page that has one step.
pub fn one_step(premises: Str, edge: Str, conclusion: Str, bar_width: Size = 40) -> Text {
  "{premises}\n{"-".repeat(bar_width)} {edge}\n{conclusion}"
}

pub table LineKind | starts: [Str] {
  heading          | ["Lemma"]
  unusable_lemma   | ["#   Lemma"]
  warning          | ["# Warning"]
  last_line        | ["# Proved", "# Not proved"]
}

// Gives a report's lines of these kinds, in order.
pub fn lines_in(printed: Str, kinds: [LineKind]) -> List<Str> {
  from printed

  printed.lines()
    .filter(line => kinds.any(kind => kind.starts.any(start => line.starts_with(start))))
}

// Writes all of a proof but its layout, as `rule^label(premise, premise) conclusion`.
pub fn outline(tree: Proof) -> Text {
  match tree {
    :assumption(assumption) => {
      shown = assumption.formula.show(:ascii)
      if assumption.label is some(label) { "[{shown}]^{label}" } else { shown }
    }
    :step(step) => {
      labels = step.labels.map(label => "^{label}").join("")
      premises = step.premises.map(premise => outline(premise)).join(", ")
      "{step.rule_name}{labels}({premises}) {step.conclusion.show(:ascii)}"
    }
  }
}

// Whether a formula is true when just these letters are.
pub fn value(formula: Formula, truths: [Str]) -> Bool {
  match formula {
    :letter(name) => truths.has(name)
    :falsum => false
    :negation(inner) => not value(inner.value, truths)
    :binary(:conjunction, a, b) => value(a.value, truths) and value(b.value, truths)
    :binary(:disjunction, a, b) => value(a.value, truths) or value(b.value, truths)
    :binary(:implication, a, b) => not value(a.value, truths) or value(b.value, truths)
  }
}
