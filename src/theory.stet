// Makes a rule of each lemma that's proved, for the proofs that come after it.
//
// Here `rules` has all that a proof can use: the student's rules, and then those lemmas in order.
import ./check { relies_on }
import ./goals { is_proved }
import ./headings { Heading }
import ./proofs { Proof }
import ./rules { Premise, Rule, derived }

// The proof relies on the student's rule that has this index, either directly or through a lemma.
pub spec fn rests_on(tree: Proof, rules: [Rule], index: Int) -> Bool {
  any used, rule in rules {
    relies_on(tree, rules, used)
      and if rule.soundness is :derived(sources) { sources.has(index) } else { used == index }
  }
}

pub spec fn are_sources(indexes: [Size], tree: Proof, rules: [Rule]) -> Bool {
  (every index: Int { indexes.has(index) == rests_on(tree, rules, index) })
    and every i in 1..indexes.size { indexes[i - 1] < indexes[i] }
}

// The rule says just what the heading does, closes nothing, and relies on all that its proof does.
pub spec fn is_rule_for(rule: Rule, heading: Heading, tree: Proof, rules: [Rule]) -> Bool {
  rule.name == heading.name
    and rule.conclusion == heading.conclusion
    and rule.premises.size == heading.premises.size
    and (every i, premise in rule.premises {
      premise.pattern == heading.premises[i] and premise.closable.size == 0
    })
    and rule.soundness is :derived(sources)
    and are_sources(sources, tree, rules)
}

// `stages[i]` is what the proof `trees[i]` can use. The first is just the student's rules, and each
// proof adds its lemma to the next if it proves one, and otherwise adds nothing.
pub spec fn are_stages(
  stages: [List<Rule>],
  trees: [Proof],
  goals: [Heading?],
  rules: [Rule],
) -> Bool {
  stages.size == trees.size + 1
    and goals.size == trees.size
    and stages[0] == rules
    and every i, tree in trees { is_next_stage(stages[i + 1], stages[i], tree, goals[i]) }
}

pub spec fn is_next_stage(next: [Rule], rules: [Rule], tree: Proof, goal: Heading?) -> Bool {
  if goal is some(heading) and is_proved(tree, goal, rules) {
    next.size == rules.size + 1
      and next[..rules.size] == rules
      and is_rule_for(next[rules.size], heading, tree, rules)
  } else {
    next == rules
  }
}

// Replaces each lemma with the rules that it relies on, and gives each rule once, in order.
pub fn sources_of(relied_on: [Size], rules: [Rule]) -> List<Size> {
  var found = Set<Size>()
  for index in relied_on {
    if rules[index].soundness is :derived(sources) {
      found.extend(sources)
    } else {
      found.add(index)
    }
  }

  found.keys().sorted()
}

pub fn as_rule(heading: Heading, sources: [Size]) -> Rule {
  premises = heading.premises.map(pattern => Premise { pattern, closable: [] })
  derived(heading.name, heading.span, premises, heading.conclusion, sources)
}
