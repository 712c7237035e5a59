// Checks every step of a proof, and tracks which assumptions are still open.
import ./proofs { Assumption, Proof, Step }
import ./page { Span }
import ./rules { Rule }
import ./steps { Objection, is_allowed, reliance, rule_followed }

pub data Fault { span: Span, rule_name: Text, objection: Objection }

// The open assumptions run from left to right, and each fault comes after those above it.
// `followed` has the index of each rule that a step follows, once and in no order.
pub data Verdict { open: List<Assumption>, faults: List<Fault>, followed: List<Size> }

pub fn Verdict.relied_on(self, rules: [Rule]) -> List<Size> {
  @followed.filter(index => not rules[index].soundness.is_trusted())
}

// A step closes the assumptions above it that have its labels, unless it's faulty.
pub spec fn open_in(tree: Proof, rules: [Rule]) -> [Assumption] {
  match tree {
    :assumption(assumption) => [assumption]
    :step(step) => {
      open = step.premises.map(premise => open_in(premise, rules))
      above = open.flat_map(assumptions => assumptions)
      if not is_allowed(step, open, rules) { return above }
      above.filter(assumption => not (assumption.label is some(label) and step.labels.has(label)))
    }
  }
}

// The bars of the steps that no rule allows.
pub spec fn faulty_in(tree: Proof, rules: [Rule]) -> [Span] {
  :step(step) = tree else return []
  above = step.premises.flat_map(premise => faulty_in(premise, rules))
  open = step.premises.map(premise => open_in(premise, rules))
  if is_allowed(step, open, rules) { above } else { above + [step.span] }
}

// Some faulty step of the proof has this name.
pub spec fn has_faulty(tree: Proof, rules: [Rule], name: Text) -> Bool {
  :step(step) = tree else return false
  open = step.premises.map(premise => open_in(premise, rules))
  (step.rule_name == name and not is_allowed(step, open, rules))
    or any premise in step.premises { has_faulty(premise, rules, name) }
}

// Some step of the proof relies on the rule that has this index.
pub spec fn relies_on(tree: Proof, rules: [Rule], index: Int) -> Bool {
  :step(step) = tree else return false
  open = step.premises.map(premise => open_in(premise, rules))
  reliance(step, open, rules) == index
    or any premise in step.premises { relies_on(premise, rules, index) }
}

// Some step of the proof follows the rule that has this index.
pub spec fn follows_rule(tree: Proof, rules: [Rule], index: Int) -> Bool {
  :step(step) = tree else return false
  open = step.premises.map(premise => open_in(premise, rules))
  rule_followed(step, open, rules) == index
    or any premise in step.premises { follows_rule(premise, rules, index) }
}

pub fn check(tree: Proof, rules: [Rule]) -> Verdict {
  claim result.open == open_in(tree, rules)
  claim result.faults.map(fault => fault.span) == faulty_in(tree, rules)
  claim every name: Text {
    (any fault in result.faults { fault.rule_name == name }) == has_faulty(tree, rules, name)
  }

  claim every index in result.followed { index < rules.size }
  claim every index in 0..rules.size {
    result.followed.has(index) == follows_rule(tree, rules, index)
  }

  claim every index, rule in rules {
    (result.followed.has(index) and not rule.soundness.is_trusted())
      == relies_on(tree, rules, index)
  }

  step = match tree {
    :assumption(assumption) => return Verdict { open: [assumption], faults: [], followed: [] }
    :step(step) => step
  }

  var open = List<List<Assumption>>(), faults = List<Fault>(), followed = List<Size>()
  for done, premise in step.premises {
    invariant open == step.premises[..done].map(each => open_in(each, rules))
    invariant every name: Text {
      (any fault in faults { fault.rule_name == name })
        == any each in step.premises[..done] { has_faulty(each, rules, name) }
    }

    invariant every index in 0..rules.size {
      followed.has(index) == any each in step.premises[..done] { follows_rule(each, rules, index) }
    }

    invariant every index, rule in rules {
      (followed.has(index) and not rule.soundness.is_trusted())
        == any each in step.premises[..done] { relies_on(each, rules, index) }
    }

    verdict = check(premise, rules)
    open.push(take verdict.open)
    faults.append(take verdict.faults)
    merge(edit followed, take verdict.followed)
  }

  ruling = steps.ruling(step, open, rules)
  var above = flatten(open)
  match take ruling {
    :faulty(objection) =>
      faults.push(Fault { span: step.span, rule_name: step.rule_name, objection })
    :allowed(index) => {
      above.retain(assumption => not steps.has_label_of(step, assumption))
      followed.push_unique(index)
    }
  }

  Verdict { open: above, faults, followed }
}

// The shorter list is added to the longer, so that a tall proof's isn't copied at every step.
fn merge(edit indexes: List<Size>, take others: List<Size>) {
  claim every index: Size {
    indexes.has(index) == ((old indexes).has(index) or (old others).has(index))
  }

  if indexes.size < others.size { swap(edit indexes, edit others) }
  for index in others { indexes.push_unique(index) }
}

fn flatten(take lists: List<List<Assumption>>) -> List<Assumption> {
  claim result == (old lists).flat_map(list => list)

  var all = List<Assumption>()
  for list in take lists { all.append(list) }
  all
}
