// What the tests of several modules share.
import ./formula { Formula }
import ./proofs { Proof }

// Writes all of a proof but its layout, as `rule^label(premise, premise) conclusion`.
pub fn outline(tree: Proof) -> Text {
  match tree {
    :assumption(assumption) => {
      shown = assumption.formula.show(:ascii)
      if assumption.label is some(label) { "[{shown}]^{label}" } else { shown }
    }
    :step(step) => {
      labels = step.labels.map(label => "^{label}").join("")
      premises = step.premises.map(premise => outline(premise)).join(", ")
      "{step.rule_name}{labels}({premises}) {step.conclusion.show(:ascii)}"
    }
  }
}

// Whether a formula is true when just these letters are.
pub fn value(formula: Formula, truths: [Str]) -> Bool {
  match formula {
    :letter(name) => truths.has(name)
    :falsum => false
    :negation(inner) => not value(inner.value, truths)
    :binary(:conjunction, a, b) => value(a.value, truths) and value(b.value, truths)
    :binary(:disjunction, a, b) => value(a.value, truths) or value(b.value, truths)
    :binary(:implication, a, b) => not value(a.value, truths) or value(b.value, truths)
  }
}
