// Decides whether a proof is proved, which for a lemma takes more than having no faulty step.
import ./check { Verdict, faulty_in, open_in }
import ./formula { Formula }
import ./headings { Heading }
import ./proofs { Assumption, Proof }
import ./rules { Rule }

// Of the ways to fall short, a proof gets the first that applies.
pub type Outcome =
  | proved
  | faulty(steps: Size)
  | other_conclusion(wanted: Formula)
  | not_assumed(open: List<Assumption>)

pub spec fn is_proved(tree: Proof, goal: Heading?, rules: [Rule]) -> Bool {
  opaque

  heading = goal else return faulty_in(tree, rules).size == 0
  faulty_in(tree, rules).size == 0
    and tree.formula() == heading.conclusion
    and every assumption in open_in(tree, rules) { heading.premises.has(assumption.formula) }
}

pub fn outcome(tree: Proof, goal: Heading?, verdict: Verdict) -> Outcome {
  if not verdict.faults.is_empty() { return :faulty(verdict.faults.size) }
  heading = goal else return :proved
  if tree.formula() != heading.conclusion { return :other_conclusion(heading.conclusion) }
  extra = verdict.open.filter(assumption => not heading.premises.has(assumption.formula))
  if extra.is_empty() { :proved } else { :not_assumed(extra) }
}
