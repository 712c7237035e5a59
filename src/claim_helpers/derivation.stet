// Why a step that uses a lemma can be replaced by steps that use only rules.
part of derivation

// The rule is one of the student's, or it closes nothing and can be derived from them.
spec fn is_derived(rule: Rule, rules: [Rule]) -> Bool {
  rules.has(rule)
    or ((every premise in rule.premises { premise.closable.size == 0 })
      and is_derivable(rule.conclusion, rule.premises.map(premise => premise.pattern), rules))
}

spec fn is_met(premise: Premise, rounds: [Bindings], given: [Formula], rules: [Rule]) -> Bool {
  is_derivable(filled(premise.pattern, rounds), given_over(premise, rounds, given), rules)
}

proof fn by_assumption(goal: Formula, given: [Formula], rules: [Rule]) {
  require given.has(goal)
  claim is_derivable(goal, given, rules)

  prove derives(:assumed, goal, given, rules)
}

spec data Branches { above: List<Derivation> }

spec fn meet(
  branches: Branches,
  premises: [Premise],
  rounds: [Bindings],
  given: [Formula],
  rules: [Rule],
) -> Bool {
  branches.above.size <= premises.size and every i, branch in branches.above {
    derives(
      branch,
      filled(premises[i].pattern, rounds),
      given_over(premises[i], rounds, given),
      rules,
    )
  }
}

// Picks a derivation for each of the first `count` premises.
proof fn gather(
  premises: [Premise],
  rounds: [Bindings],
  given: [Formula],
  rules: [Rule],
  count: Int,
) {
  require 0 <= count <= premises.size,
    every premise in premises { is_met(premise, rounds, given, rules) }
  claim any branches: Branches {
    branches.above.size == count and meet(branches, premises, rounds, given, rules)
  }

  decreases count

  if count == 0 {
    prove meet(Branches { above: [] }, premises, rounds, given, rules)
  } else {
    gather(premises, rounds, given, rules, count - 1)
    last = premises[count - 1]
    prove every earlier: Branches {
      every branch: Derivation {
        if earlier.above.size == count - 1
            and meet(earlier, premises, rounds, given, rules)
            and derives(
              branch,
              filled(last.pattern, rounds),
              given_over(last, rounds, given),
              rules,
            ) {
          any branches: Branches {
            branches.above.size == count and meet(branches, premises, rounds, given, rules)
          }
        }
      }
    } by {
      prove meet(Branches { above: earlier.above + [branch] }, premises, rounds, given, rules)
    }
  }
}

proof fn by_rule(rule: Rule, rounds: [Bindings], given: [Formula], rules: [Rule]) {
  require rules.has(rule), every premise in rule.premises { is_met(premise, rounds, given, rules) }
  claim is_derivable(filled(rule.conclusion, rounds), given, rules)

  gather(rule.premises, rounds, given, rules, rule.premises.size)
  prove every branches: Branches {
    if branches.above.size == rule.premises.size
        and meet(branches, rule.premises, rounds, given, rules) {
      is_derivable(filled(rule.conclusion, rounds), given, rules)
    }
  } by {
    prove derives(
      :step(rule, rounds, branches.above),
      filled(rule.conclusion, rounds),
      given,
      rules,
    )
  }
}

// More assumptions never hurt.
proof fn weaken(goal: Formula, given: [Formula], more: [Formula], rules: [Rule]) {
  require is_derivable(goal, given, rules), every formula in given { more.has(formula) }
  claim is_derivable(goal, more, rules)

  prove every derivation: Derivation {
    if derives(derivation, goal, given, rules) { derives(derivation, goal, more, rules) }
  } by {
    still_derives(derivation, goal, given, more, rules)
  }
}

proof fn still_derives(
  derivation: Derivation,
  goal: Formula,
  given: [Formula],
  more: [Formula],
  rules: [Rule],
) {
  require derives(derivation, goal, given, rules), every formula in given { more.has(formula) }
  claim derives(derivation, goal, more, rules)

  if derivation is :step(rule, rounds, above) {
    prove every i, branch in above {
      derives(
        branch,
        filled(rule.premises[i].pattern, rounds),
        given_over(rule.premises[i], rounds, more),
        rules,
      )
    } by {
      premise = rule.premises[i]
      still_derives(
        branch,
        filled(premise.pattern, rounds),
        given_over(premise, rounds, given),
        given_over(premise, rounds, more),
        rules,
      )
    }
  }
}

// A derivation survives filling in its letters, and putting a derivation over each assumption.
proof fn paste(
  derivation: Derivation,
  goal: Formula,
  assumed: [Formula],
  bindings: Bindings,
  given: [Formula],
  rules: [Rule],
) {
  require derives(derivation, goal, assumed, rules)
  require every formula in assumed { is_derivable(fill(formula, bindings), given, rules) }
  claim is_derivable(fill(goal, bindings), given, rules)

  if derivation is :step(rule, rounds, above) {
    longer = rounds + [bindings]
    prove every i, branch in above { is_met(rule.premises[i], longer, given, rules) } by {
      premise = rule.premises[i]
      still_assumed(premise, rounds, assumed, bindings, given, rules)
      paste(
        branch,
        filled(premise.pattern, rounds),
        given_over(premise, rounds, assumed),
        bindings,
        given_over(premise, longer, given),
        rules,
      )
    }

    by_rule(rule, longer, given, rules)
  }
}

proof fn still_assumed(
  premise: Premise,
  rounds: [Bindings],
  assumed: [Formula],
  bindings: Bindings,
  given: [Formula],
  rules: [Rule],
) {
  require every formula in assumed { is_derivable(fill(formula, bindings), given, rules) }

  spec more = given_over(premise, rounds + [bindings], given)
  claim every formula in given_over(premise, rounds, assumed) {
    is_derivable(fill(formula, bindings), more, rules)
  }

  prove every formula in assumed { is_derivable(fill(formula, bindings), more, rules) } by {
    weaken(fill(formula, bindings), given, more, rules)
  }

  prove every pattern in premise.closable {
    is_derivable(fill(filled(pattern, rounds), bindings), more, rules)
  } by {
    by_assumption(filled(pattern, rounds + [bindings]), more, rules)
  }
}

// What a lemma gives from its premises, the student's rules give too.
proof fn by_derived(rule: Rule, bindings: Bindings, given: [Formula], rules: [Rule]) {
  require is_derived(rule, rules),
    every premise in rule.premises { is_met(premise, [bindings], given, rules) }
  claim is_derivable(filled(rule.conclusion, [bindings]), given, rules)

  if rules.has(rule) {
    by_rule(rule, [bindings], given, rules)
  } else {
    patterns = rule.premises.map(premise => premise.pattern)

    prove every derivation: Derivation {
      if derives(derivation, rule.conclusion, patterns, rules) {
        is_derivable(fill(rule.conclusion, bindings), given, rules)
      }
    } by {
      paste(derivation, rule.conclusion, patterns, bindings, given, rules)
    }
  }
}

proof fn fit_is_fill(formula: Formula, pattern: Formula, bindings: Bindings) {
  require fits(formula, pattern, bindings)
  claim fill(pattern, bindings) == formula
}

proof fn fit_is_filled(formula: Formula, pattern: Formula, bindings: Bindings) {
  require fits(formula, pattern, bindings)
  claim filled(pattern, [bindings]) == formula

  fit_is_fill(formula, pattern, bindings)
}

proof fn unlabeled_stays_open(step: Step, usable: [Rule]) {
  claim every premise in step.premises {
    every assumption in open_in(premise, usable) {
      steps.has_label_of(step, assumption) or open_in(:step(step), usable).has(assumption)
    }
  }
}

proof fn tree_is_derivable(tree: Proof, usable: [Rule], given: [Formula], rules: [Rule]) {
  require every rule in usable { is_derived(rule, rules) }
  require faulty_in(tree, usable).size == 0
  require every assumption in open_in(tree, usable) { given.has(assumption.formula) }
  claim is_derivable(tree.formula(), given, rules)

  if tree is :step(step) {
    open = step.premises.map(premise => open_in(premise, usable))
    prove every premise in step.premises { faulty_in(premise, usable).size == 0 }
    unlabeled_stays_open(step, usable)
    prove every rule in usable {
      every bindings: Bindings {
        if steps.is_instance(step, open, rule, bindings) {
          is_derivable(step.conclusion, given, rules)
        }
      }
    } by {
      prove every i, branch in step.premises {
        is_met(rule.premises[i], [bindings], given, rules)
      } by {
        premise = rule.premises[i]
        more = given_over(premise, [bindings], given)
        prove every assumption in open[i] { more.has(assumption.formula) } by {
          prove every pattern in premise.closable {
            if fits(assumption.formula, pattern, bindings) { more.has(assumption.formula) }
          } by {
            fit_is_filled(assumption.formula, pattern, bindings)
          }
        }

        tree_is_derivable(branch, usable, more, rules)
      }

      by_derived(rule, bindings, given, rules)
    }
  } else {
    by_assumption(tree.formula(), given, rules)
  }
}

proof fn stage_is_derived(
  stages: Stages,
  trees: [Proof],
  goals: [Heading?],
  rules: [Rule],
  index: Int,
) {
  require are_stages(stages, trees, goals, rules), 0 <= index < trees.size
  claim every rule in stages.usable[index] { is_derived(rule, rules) }
  decreases index

  if index > 0 {
    stage_is_derived(stages, trees, goals, rules, index - 1)
    usable = stages.usable[index - 1]
    tree = trees[index - 1]
    if goals[index - 1] is some(heading) and is_proved(tree, heading, usable) {
      lemma = stages.usable[index][usable.size]
      patterns = lemma.premises.map(premise => premise.pattern)
      prove patterns == heading.premises
      tree_is_derivable(tree, usable, patterns, rules)
    }
  }
}
