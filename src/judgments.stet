// Decides all that there is to say of one proof, before any of it is drawn or put into words.
import ./check { Verdict }
import ./goals { Outcome, is_proved }
import ./guarantees
import ./headings { Heading }
import ./page { Span }
import ./proofs { Proof }
import ./report_spec { are_faulty_names, are_lemmas_used }
import ./rules { Rule }
import ./theory { are_sources, is_rule_for }

// `rules` has all that the proof can use, and `sources` has the index of each that it's warned of.
pub type Judgment {
  pub readonly tree: read Proof,
  pub readonly goal: read Heading?,
  pub readonly rules: [Rule],
  pub readonly verdict: Verdict,
  pub readonly outcome: Outcome,
  pub readonly sources: List<Size>,
}
  claim check.check(@tree, @rules) returns _ and @verdict == check.check(@tree, @rules)
  claim @outcome == goals.outcome(@tree, @goal, @verdict)
  claim are_sources(@sources, @tree, @rules)

pub fn judge(tree: Proof, goal: Heading?, rules: [Rule]) -> Judgment {
  claim result.tree == tree and result.goal == goal and result.rules == rules

  verdict = check.check(tree, rules)
  outcome = goals.outcome(tree, goal, verdict)
  sources = theory.sources_of(verdict.relied_on(rules), rules)
  Judgment { tree, goal, rules, verdict, outcome, sources }
}

pub fn Judgment.is_proved(self) -> Bool {
  claim result == is_proved(@tree, @goal, @rules)

  @outcome is :proved
}

// The rule that the proof gives to those after it, if it proves a lemma.
pub fn Judgment.lemma(self) -> Rule? {
  claim if @goal is some(heading) and is_proved(@tree, @goal, @rules) {
    result is some(lemma) and is_rule_for(lemma, heading, @tree, @rules)
  } else {
    result is none
  }

  heading = try @goal
  if not @is_proved() { return none }
  proof if @sources.is_empty() { guarantees.lemma_is_valid(heading, @tree, @rules) }
  theory.as_rule(heading, @sources)
}

// The span of the heading of each lemma that a step follows.
pub fn Judgment.lemmas_used(self) -> List<Span> {
  claim are_lemmas_used(result, @tree, @rules)

  @verdict.followed
    .filter(index => @rules[index].soundness is :derived(_))
    .map(index => @rules[index].span)
}

// The name on each faulty step.
pub fn Judgment.faulty_names(self) -> List<Text> {
  claim are_faulty_names(result, @tree, @rules)

  @verdict.faults.map(fault => copy fault.rule_name)
}
