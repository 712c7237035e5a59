// A lemma proves nothing that the student's rules alone couldn't. None of this runs.
//
// The proof pastes each lemma's own derivation in place of the step that uses it.
import ./check { faulty_in, open_in }
import ./formula { Formula }
import ./goals { is_proved }
import ./headings { Heading }
import ./matching { Bindings, fits }
import ./proofs { Proof, Step }
import ./rules { Premise, Rule }
import ./steps
import ./theory { Stages, are_stages }

part claim_helpers/derivation

// A step follows a rule, whose placeholders are filled in by one round of bindings after another.
spec type Derivation = assumed | step(rule: Rule, rounds: List<Bindings>, above: List<Derivation>)

spec fn fill(pattern: Formula, bindings: Bindings) -> Formula {
  match pattern {
    :letter(placeholder) => bindings.get(placeholder) else pattern
    :falsum => pattern
    :negation(inner) => :negation(Frozen.of(fill(inner.value, bindings)))
    :binary(connective, left, right) => :binary(
      connective,
      Frozen.of(fill(left.value, bindings)),
      Frozen.of(fill(right.value, bindings)),
    )
  }
}

spec fn filled(pattern: Formula, rounds: [Bindings]) -> Formula {
  last = rounds.last() else return pattern
  fill(filled(pattern, rounds[..rounds.size - 1]), last)
}

// What the premise's branch can assume: all that's given below it, and what's in its brackets.
spec fn given_over(premise: Premise, rounds: [Bindings], given: [Formula]) -> [Formula] {
  given + premise.closable.map(pattern => filled(pattern, rounds))
}

// This is natural deduction as the textbooks define it, with no labels and no lemmas.
spec fn derives(derivation: Derivation, goal: Formula, given: [Formula], rules: [Rule]) -> Bool {
  :step(rule, rounds, above) = derivation else return given.has(goal)
  rules.has(rule)
    and filled(rule.conclusion, rounds) == goal
    and above.size == rule.premises.size
    and every i, branch in above {
      derives(
        branch,
        filled(rule.premises[i].pattern, rounds),
        given_over(rule.premises[i], rounds, given),
        rules,
      )
    }
}

spec fn is_derivable(goal: Formula, given: [Formula], rules: [Rule]) -> Bool {
  any derivation: Derivation { derives(derivation, goal, given, rules) }
}

// Whichever lemmas it uses, a proof with no faulty step has a conclusion that the rules alone
// derive from its open assumptions.
pub proof fn lemmas_prove_nothing_new(
  stages: Stages,
  trees: [Proof],
  goals: [Heading?],
  rules: [Rule],
  index: Int,
) {
  require are_stages(stages, trees, goals, rules), 0 <= index < trees.size
  require faulty_in(trees[index], stages.usable[index]).size == 0

  spec open = open_in(trees[index], stages.usable[index]).map(assumption => assumption.formula)
  claim is_derivable(trees[index].formula(), open, rules)

  stage_is_derived(stages, trees, goals, rules, index)
  tree_is_derivable(trees[index], stages.usable[index], open, rules)
}
