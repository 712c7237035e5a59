// Makes a rule of each lemma that's proved, for the proofs that come after it.
//
// Here `rules` has all that a proof can use: the student's rules, and then those lemmas in order.
import ./check { relies_on }
import ./goals { is_proved }
import ./headings { Heading }
import ./proofs { Proof }
import ./rules { Premise, Rule, derived }
import ./soundness { is_true }

// The proof relies on the student's rule that has this index, either directly or through a lemma.
pub spec fn rests_on(tree: Proof, rules: [Rule], index: Size) -> Bool {
  any used in 0..rules.size {
    relies_on(tree, rules, used) and leads_to(used, index, rules)
  }
}

spec fn leads_to(used: Int, index: Size, rules: [Rule]) -> Bool {
  if rules[used].soundness is :derived(sources) { sources.has(index) } else { used == index }
}

pub spec fn are_sources(indexes: [Size], tree: Proof, rules: [Rule]) -> Bool {
  (every index: Size { indexes.has(index) == rests_on(tree, rules, index) })
    and every i in 1..indexes.size { indexes[i - 1] < indexes[i] }
}

// The rule says just what the heading does, and closes nothing.
pub spec fn states(rule: Rule, heading: Heading) -> Bool {
  rule.name == heading.name
    and rule.conclusion == heading.conclusion
    and rule.premises.size == heading.premises.size
    and every i, premise in rule.premises {
      premise.pattern == heading.premises[i] and premise.closable.size == 0
    }
}

pub spec fn is_rule_for(rule: Rule, heading: Heading, tree: Proof, rules: [Rule]) -> Bool {
  states(rule, heading)
    and rule.soundness is :derived(sources)
    and are_sources(sources, tree, rules)
}

pub spec fn is_valid(heading: Heading) -> Bool {
  every truths: List<Text> {
    is_true(heading.conclusion, truths)
      or any premise in heading.premises { not is_true(premise, truths) }
  }
}

// `usable[i]` has what the proof `trees[i]` can use.
pub spec data Stages { usable: List<List<Rule>> }

// The first proof can use just the student's rules. Each adds its lemma for the next if it proves
// one, and otherwise adds nothing.
pub spec fn are_stages(stages: Stages, trees: [Proof], goals: [Heading?], rules: [Rule]) -> Bool {
  stages.usable.size == trees.size + 1
    and goals.size == trees.size
    and stages.usable[0] == rules
    and every i, tree in trees {
      is_next_stage(stages.usable[i + 1], stages.usable[i], tree, goals[i])
    }
}

pub spec fn is_next_stage(next: [Rule], rules: [Rule], tree: Proof, goal: Heading?) -> Bool {
  if goal is some(heading) and is_proved(tree, goal, rules) {
    next.size == rules.size + 1
      and next[..rules.size] == rules
      and is_rule_for(next[rules.size], heading, tree, rules)
  } else {
    next == rules
  }
}

// Replaces each lemma with the rules that it relies on, and gives each rule once, in order.
pub fn sources_of(relied_on: [Size], rules: [Rule]) -> List<Size> {
  proved require every used in relied_on { used < rules.size }
  claim every index: Size {
    result.has(index) == any used in relied_on { leads_to(used, index, rules) }
  }

  claim every i in 1..result.size { result[i - 1] < result[i] }

  var found = Set<Size>()
  for done, index in relied_on {
    invariant every source: Size {
      found.has(source) == any used in relied_on[..done] { leads_to(used, source, rules) }
    }

    if rules[index].soundness is :derived(sources) {
      found.extend(sources)
    } else {
      found.add(index)
    }
  }

  found.keys().sorted()
}

pub fn as_rule(heading: Heading, sources: [Size]) -> Rule {
  proved require sources.size > 0 or is_valid(heading)
  claim states(result, heading) and result.soundness is :derived(kept) and kept == sources

  premises = heading.premises.map(pattern => Premise { pattern, closable: [] })
  derived(heading.name, heading.span, premises, heading.conclusion, sources)
}
