// Decides whether the rules allow one step, and whether a sound one does. A proved lemma is one
// more rule, which counts as sound if its proof has no warning.
//
// Here `open` has a list for each of the step's premises, of the assumptions that it rests on.
import ./matching { Bindings, Demand, Mismatch, fits, meets_all }
import ./proofs { Assumption, Step }
import ./rules { Rule }

// A step follows the first sound rule that allows it, which is given by its index. If there's none,
// it follows the first rule that does allow it, and relies on that.
pub type Ruling = allowed(follows: Size) | faulty(Objection)

pub type Objection =
  | unknown_rule
  | idle_label(Text)       // No open assumption above the step has this label.
  | misfits(List<Misfit>)  // There's one for each rule that has the step's name.

pub data Misfit { rule: Rule, reason: Reason }

pub type Reason = premise_count(Size) | unmet(Part, Demand, Mismatch)

pub type Part = premise(Size) | conclusion | closed(Closing)

// An assumption that a step sets out to close, above one of its premises.
pub data Closing { premise: Size, assumption: Assumption }

// The step is this rule, with the same bindings in its premises, its conclusion and all that it
// closes.
pub spec fn is_instance(
  step: Step,
  open: [List<Assumption>],
  rule: Rule,
  bindings: Bindings,
) -> Bool {
  step.premises.size == rule.premises.size
    and open.size == rule.premises.size
    and fits(step.conclusion, rule.conclusion, bindings)
    and (every i, premise in rule.premises {
      fits(step.premises[i].formula(), premise.pattern, bindings)
    })
    and every i, premise in rule.premises {
      every assumption in open[i] {
        if assumption.label is some(label) and step.labels.has(label) {
          any pattern in premise.closable { fits(assumption.formula, pattern, bindings) }
        }
      }
    }
}

pub spec fn is_allowed(step: Step, open: [List<Assumption>], rules: [Rule]) -> Bool {
  (every label in step.labels {
    any assumptions in open {
      any assumption in assumptions { assumption.label == label }
    }
  }) and any rule in rules { allows(rule, step, open) }
}

pub spec fn allows(rule: Rule, step: Step, open: [List<Assumption>]) -> Bool {
  rule.name == step.rule_name and any bindings: Bindings { is_instance(step, open, rule, bindings) }
}

spec fn counts_as_sound(rule: Rule) -> Bool {
  if rule.soundness is :derived(sources) { sources.size == 0 } else { rule.soundness is :sound }
}

// The index of the rule that the step relies on, if there is one.
pub spec fn reliance(step: Step, open: [List<Assumption>], rules: [Rule]) -> Int? {
  if not is_allowed(step, open, rules) { return none }
  if any rule in rules { counts_as_sound(rule) and allows(rule, step, open) } { return none }
  rules.find_where(rule => allows(rule, step, open))
}

// The index of the rule that the step follows, unless it's faulty.
pub spec fn rule_followed(step: Step, open: [List<Assumption>], rules: [Rule]) -> Int? {
  if not is_allowed(step, open, rules) { return none }
  rules.find_where(rule => counts_as_sound(rule) and allows(rule, step, open))
    else rules.find_where(rule => allows(rule, step, open))
}

pub fn ruling(step: Step, open: [List<Assumption>], rules: [Rule]) -> Ruling {
  proved require open.size == step.premises.size
  claim (result is :allowed(_)) == is_allowed(step, open, rules)
  claim if result is :allowed(index) {
    index < rules.size
      and rule_followed(step, open, rules) == index
      and if rules[index].soundness.is_trusted() {
        reliance(step, open, rules) is none
      } else {
        reliance(step, open, rules) == index
      }
  }

  var misfits = List<Misfit>(), first: Size? = none
  for index, rule in rules {
    // No sound rule so far allows the step, and `first` is the first of any that do.
    invariant every i in 0..index {
      not (counts_as_sound(rules[i]) and allows(rules[i], step, open))
    }

    invariant first == rules[..index].find_where(each => allows(each, step, open))

    if rule.name != step.rule_name { continue }

    // Once a rule allows the step, only a sound one can change the answer.
    if first is not none and not rule.soundness.is_trusted() { continue }
    if misfit(step, open, rule) is some(reason) {
      misfits.push(Misfit { rule, reason })
      continue
    }

    if idle_label(step, open) is some(label) { return :faulty(:idle_label(label)) }
    if rule.soundness.is_trusted() { return :allowed(index) }
    first = index
  }

  if first is some(index) { return :allowed(index) }
  :faulty(if misfits.is_empty() { :unknown_rule } else { :misfits(misfits) })
}

pub fn has_label_of(step: Step, assumption: Assumption) -> Bool {
  assumption.label is some(label) and step.labels.has(label)
}

fn idle_label(step: Step, open: [List<Assumption>]) -> Text? {
  step.labels.first_where(
    label => not open.any(assumptions => assumptions.any(each => each.label == label))
  )
}

fn misfit(step: Step, open: [List<Assumption>], rule: Rule) -> Reason? {
  proved require open.size == step.premises.size
  claim (result is none) == any bindings: Bindings { is_instance(step, open, rule, bindings) }

  if step.premises.size != rule.premises.size { return :premise_count(step.premises.size) }
  parts = parts_of(step, open)
  demands = parts.map(part => demand_on(part, step, rule))
  unmet = try matching.first_unmet(demands)
  :unmet(parts[unmet.index], demands[unmet.index], unmet.mismatch)
}

// Lists all that has to match the rule, in the order that a reader would check it.
fn parts_of(step: Step, open: [List<Assumption>]) -> List<Part> {
  claim every part in result { is_part(part, step, open) }
  claim result.has(:conclusion)
  claim every i in 0..step.premises.size { result.has(:premise(i)) }
  claim every premise, assumptions in open {
    every assumption in assumptions {
      if has_label_of(step, assumption) { result.has(:closed(Closing { premise, assumption })) }
    }
  }

  var parts = List.filled_by(step.premises.size, i => Part.premise(i))
  parts.push(:conclusion)
  for premise, assumptions in open {
    for assumption in assumptions {
      if has_label_of(step, assumption) { parts.push(:closed(Closing { premise, assumption })) }
    }
  }

  parts
}

spec fn is_part(part: Part, step: Step, open: [List<Assumption>]) -> Bool {
  match part {
    :premise(i) => i < step.premises.size
    :conclusion => true
    :closed(closing) => closing.premise < open.size
      and open[closing.premise].has(closing.assumption)
      and has_label_of(step, closing.assumption)
  }
}

fn demand_on(part: Part, step: Step, rule: Rule) -> Demand {
  match part {
    :premise(i) => Demand {
      formula: step.premises[i].formula(),
      patterns: [rule.premises[i].pattern],
    }
    :conclusion => Demand { formula: step.conclusion, patterns: [rule.conclusion] }
    :closed(closing) => Demand {
      formula: closing.assumption.formula,
      patterns: rule.premises[closing.premise].closable,
    }
  }
}
