// What the tests of several modules share.
import ./proofs { Proof }

// Writes all of a proof but its layout, as `rule^label(premise, premise) conclusion`.
pub fn outline(tree: Proof) -> Text {
  match tree {
    :assumption(assumption) => {
      shown = assumption.formula.show(:ascii)
      if assumption.label is some(label) { "[{shown}]^{label}" } else { shown }
    }
    :step(step) => {
      labels = step.labels.map(label => "^{label}").join("")
      premises = step.premises.map(premise => outline(premise)).join(", ")
      "{step.rule}{labels}({premises}) {step.conclusion.show(:ascii)}"
    }
  }
}
