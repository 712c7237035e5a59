// What must never happen, stated without looking at how steps are matched. None of this runs.
import ./check { check, faulty_in, follows_rule, open_in, relies_on }
import ./formula { Formula }
import ./goals { is_proved }
import ./headings { Heading }
import ./matching { Bindings, fits }
import ./proofs { Assumption, Proof }
import ./rules { Rule }
import ./soundness { holds, is_true }
import ./steps { allows, is_allowed, is_instance }
import ./theory { Stages, are_stages, rests_on }

// The assumption is in the proof, and no step on the way down from it has its label.
spec fn has_no_closer(wanted: Assumption, tree: Proof) -> Bool {
  match tree {
    :assumption(assumption) => assumption == wanted
    :step(step) => (every label in step.labels { wanted.label != label })
      and any premise in step.premises { has_no_closer(wanted, premise) }
  }
}

// Whatever the rules are, and whatever other branches say, such an assumption is listed as open.
pub proof fn only_its_own_branch_closes(assumption: Assumption, tree: Proof, rules: [Rule]) {
  require has_no_closer(assumption, tree)
  claim check(tree, rules).open.has(assumption)

  stays_open(assumption, tree, rules)
}

spec fn is_sound(rule: Rule) -> Bool {
  every truths: List<Text> { holds(rule.premises, rule.conclusion, truths) }
}

spec fn are_sound(rules: [Rule]) -> Bool {
  every rule in rules { is_sound(rule) }
}

spec fn relies_on_nothing(tree: Proof, rules: [Rule]) -> Bool {
  every index in 0..rules.size { not relies_on(tree, rules, index) }
}

pub spec fn has_no_warning(tree: Proof, rules: [Rule]) -> Bool {
  every index: Size { not rests_on(tree, rules, index) }
}

// With sound rules, a proof that has no faults never leads from true assumptions to a false
// conclusion.
pub proof fn what_is_proved_follows(tree: Proof, rules: [Rule], truths: [Text]) {
  require are_sound(rules), check(tree, rules).faults.is_empty()
  require every assumption in check(tree, rules).open { is_true(assumption.formula, truths) }
  claim is_true(tree.formula(), truths)

  tree_keeps_truth(tree, rules, truths)
}

// Whatever the rules are, nor does one that has no faults and no rule to be warned of.
pub proof fn what_is_not_warned_of_follows(tree: Proof, rules: [Rule], truths: [Text]) {
  require check(tree, rules).faults.is_empty(), has_no_warning(tree, rules)
  require every assumption in check(tree, rules).open { is_true(assumption.formula, truths) }
  claim is_true(tree.formula(), truths)

  no_warning_no_reliance(tree, rules)
  tree_keeps_truth(tree, rules, truths)
}

// So a lemma that's proved with no warning can count as a sound rule.
pub proof fn lemma_is_valid(heading: Heading, tree: Proof, rules: [Rule]) {
  require is_proved(tree, heading, rules), are_sound(rules) or has_no_warning(tree, rules)
  claim theory.is_valid(heading)

  if has_no_warning(tree, rules) { no_warning_no_reliance(tree, rules) }
  prove every truths: List<Text> { follows(tree, open_in(tree, rules), truths) } by {
    tree_keeps_truth(tree, rules, truths)
  }
}

// If the student's rules are sound, then so is every lemma, even where a rule wasn't tried.
pub proof fn lemmas_stay_sound(
  stages: Stages,
  trees: [Proof],
  goals: [Heading?],
  rules: [Rule],
  index: Int,
) {
  require are_sound(rules), are_stages(stages, trees, goals, rules), 0 <= index < trees.size
  claim are_sound(stages.usable[index])
  decreases index

  if index > 0 {
    lemmas_stay_sound(stages, trees, goals, rules, index - 1)
    usable = stages.usable[index - 1]
    prove theory.is_next_stage(stages.usable[index], usable, trees[index - 1], goals[index - 1])
    if goals[index - 1] is some(heading) and is_proved(trees[index - 1], heading, usable) {
      prove every truths: List<Text> {
        follows(trees[index - 1], open_in(trees[index - 1], usable), truths)
      } by {
        tree_keeps_truth(trees[index - 1], usable, truths)
      }

      prove theory.is_valid(heading)
      prove is_sound(stages.usable[index][usable.size])
    }
  }
}

// Leaving out lemmas that no step follows, as --only does, changes no fault or open assumption.
pub proof fn unused_rules_can_go(tree: Proof, rules: [Rule], kept: [Rule]) {
  require every rule in kept { rules.has(rule) }
  require every index, rule in rules {
    if follows_rule(tree, rules, index) { kept.has(rule) }
  }

  claim open_in(tree, kept) == open_in(tree, rules)
    and faulty_in(tree, kept) == faulty_in(tree, rules)

  if tree is :step(step) {
    prove every premise in step.premises {
      open_in(premise, kept) == open_in(premise, rules)
        and faulty_in(premise, kept) == faulty_in(premise, rules)
    } by {
      unused_rules_can_go(premise, rules, kept)
    }

    open = step.premises.map(premise => open_in(premise, rules))
    prove step.premises.map(premise => open_in(premise, kept)) == open

    // If the step was allowed, then the rule that it follows was kept, and still allows it.
    prove if is_allowed(step, open, rules) {
      steps.rule_followed(step, open, rules) is some(index)
        and 0 <= index < rules.size
        and allows(rules[index], step, open)
        and follows_rule(tree, rules, index)
    }

    prove is_allowed(step, open, kept) == is_allowed(step, open, rules)
  }
}

// The rest of this file proves those, by induction on the tree.

proof fn stays_open(assumption: Assumption, tree: Proof, rules: [Rule]) {
  claim if has_no_closer(assumption, tree) { open_in(tree, rules).has(assumption) }

  if tree is :step(step) {
    prove every premise in step.premises {
      if has_no_closer(assumption, premise) { open_in(premise, rules).has(assumption) }
    } by {
      stays_open(assumption, premise, rules)
    }
  }
}

proof fn no_warning_no_reliance(tree: Proof, rules: [Rule]) {
  require has_no_warning(tree, rules)
  claim relies_on_nothing(tree, rules)

  prove every used in 0..rules.size { not relies_on(tree, rules, used) } by {
    if rules[used].soundness is :derived(sources) {
      prove sources.size == 0 or not rests_on(tree, rules, sources[0])
    }
  }
}

spec fn follows(tree: Proof, open: [Assumption], truths: [Text]) -> Bool {
  is_true(tree.formula(), truths)
    or any assumption in open { not is_true(assumption.formula, truths) }
}

proof fn tree_keeps_truth(tree: Proof, rules: [Rule], truths: [Text]) {
  require are_sound(rules) or relies_on_nothing(tree, rules)
  require faulty_in(tree, rules).size == 0
  claim follows(tree, open_in(tree, rules), truths)

  if tree is :step(step) {
    open = step.premises.map(premise => open_in(premise, rules))

    // Some sound rule allows the step, or else the proof would rely on the first that does.
    prove any rule in rules { is_sound(rule) and allows(rule, step, open) } by {
      prove every rule in rules {
        if rule.soundness.is_trusted() { is_sound(rule) }
      }

      prove if steps.reliance(step, open, rules) is some(index) {
        0 <= index < rules.size and relies_on(tree, rules, index)
      }
    }

    prove every premise in step.premises { follows(premise, open_in(premise, rules), truths) } by {
      tree_keeps_truth(premise, rules, truths)
    }

    prove every i in 0..open.size {
      every assumption in open[i] {
        steps.has_label_of(step, assumption) or open_in(tree, rules).has(assumption)
      }
    }

    prove every rule in rules {
      every bindings: Bindings {
        if is_sound(rule) and is_instance(step, open, rule, bindings) {
          follows(tree, open_in(tree, rules), truths)
        }
      }
    } by {
      placeholders = true_placeholders(bindings, truths)
      prove holds(rule.premises, rule.conclusion, placeholders)
      prove every formula: Formula {
        every pattern: Formula {
          if fits(formula, pattern, bindings) {
            is_true(formula, truths) == is_true(pattern, placeholders)
          }
        }
      } by {
        fit_keeps_truth(formula, pattern, bindings, truths)
      }
    }
  }
}

spec fn true_placeholders(bindings: Bindings, truths: [Text]) -> [Text] {
  bindings.keys().filter(name => bindings.get(name) is some(formula) and is_true(formula, truths))
}

proof fn fit_keeps_truth(formula: Formula, pattern: Formula, bindings: Bindings, truths: [Text]) {
  require fits(formula, pattern, bindings)
  claim is_true(formula, truths) == is_true(pattern, true_placeholders(bindings, truths))
}
