// Checks each proof in a file, and puts the verdicts into words.
import ./check { Fault, Verdict, faulty_in, follows_rule, has_faulty, open_in }
import ./drafts { Marks }
import ./formula { Formula, Style }
import ./goals { Outcome, is_proved }
import ./headings { Heading }
import ./page { Span }
import ./proofs { Assumption, Proof }
import ./notation
import ./redraw { Pen }
import ./rules { Rule }
import ./soundness
import ./steps { Part, Reason }
import ./theory { Stages, are_sources, are_stages, is_rule_for }
import ./truth { Row }

pub data Report { sections: List<Section>, has_unproved: Bool }

// `lemmas_used` has the span of the heading of each lemma that a step of the proof follows, and
// `faulty_names` has the name on each faulty step.
pub data Section {
  text: Text,
  heading: Heading?,
  is_proved: Bool,
  lemmas_used: List<Span>,
  faulty_names: List<Text>,
}

pub fn Report.text(self) -> Text {
  claim result == @sections.map(section => section.text).join("\n")

  @sections.map(section => section.text[..]).join("\n")
}

// The lemmas that a proof can't use, by name and in order.
type Unproved = Map<Text, List<Heading>>

// The line says "Proved" only of a proof that's proved, and then gives its conclusion, and the
// formulas of its open assumptions and no others.
spec fn is_outcome(line: Str, tree: Proof, goal: Heading?, rules: [Rule], style: Style) -> Bool {
  opaque

  if faulty_in(tree, rules).size > 0 { return is_denial(line) }
  if goal is some(heading) and not is_proved(tree, goal, rules) {
    if tree.formula() != heading.conclusion {
      return is_contrast(line, tree.formula(), heading.conclusion, style)
    }

    extra = open_in(tree, rules).filter(each => not heading.premises.has(each.formula))
    return lists_extra(line, extra, style)
  }

  any given: List<Text> {
    are_formulas_of(given, open_in(tree, rules), style)
      and is_sequent(line, given, tree.formula(), style)
  }
}

spec fn is_contrast(line: Str, reached: Formula, wanted: Formula, style: Style) -> Bool {
  line == "Not proved: it ends with {reached.show(style)}, and not with {wanted.show(style)}."
}

spec fn lists_extra(line: Str, extra: [Assumption], style: Style) -> Bool {
  any shown: List<Text> {
    are_formulas_of(shown, extra, style)
      and line == "Not proved: the lemma doesn't assume {shown.join(", ")}."
  }
}

spec fn is_denial(line: Str) -> Bool { line.starts_with("Not proved: ") and not line.has('\n') }

spec fn are_formulas_of(given: [Text], open: [Assumption], style: Style) -> Bool {
  (every assumption in open { given.has(assumption.formula.show(style)) })
    and every shown in given {
      any assumption in open { assumption.formula.show(style) == shown }
    }
}

spec fn is_sequent(line: Str, given: [Text], conclusion: Formula, style: Style) -> Bool {
  if given.is_empty() {
    return line == "Proved: {style.turnstile} {conclusion.show(style)}"
  }

  line == "Proved: {given.join(", ")} {style.turnstile} {conclusion.show(style)}"
}

// There's one warning for each rule that the proof relies on, in the rules' order, and no other.
spec fn are_warnings(lines: [Text], indexes: [Size], tree: Proof, rules: [Rule]) -> Bool {
  opaque

  are_sources(indexes, tree, rules)
    and lines.size == indexes.size
    and every i, index in indexes { index < rules.size and is_warning(lines[i], rules[index]) }
}

// The line names the rule and its place, and shows the row that was found for it.
spec fn is_warning(line: Str, rule: Rule) -> Bool {
  opening = "\n# Warning: {rule.name}, at {rule.span.line}:{rule.span.start} in the rules,"
  match rule.soundness {
    :sound | :derived(_) => false
    :untried => line == opening + " has over 16 placeholders, so it wasn't tried."
    :unsound(row) if row.placeholders.is_empty() =>
      line == opening + " is unsound: it always fails."
    :unsound(row) => any values: List<Text> {
      are_values_on(values, row)
        and line == opening + " is unsound: it fails when {values.join(", ")}."
    }
  }
}

spec fn are_values_on(values: [Text], row: Row) -> Bool {
  values.size == row.placeholders.size and every i, name in row.placeholders {
    if row.truths.has(name) { values[i] == "{name} = true" } else { values[i] == "{name} = false" }
  }
}

// The section ends with its outcome, and has its warnings just above that.
spec fn ends_with_outcome(
  section: Str,
  tree: Proof,
  goal: Heading?,
  rules: [Rule],
  style: Style,
) -> Bool {
  any line: Text {
    is_outcome(line, tree, goal, rules, style)
      and section.ends_with("\n# {line}\n")
      and any above: List<Text> {
        (any indexes: List<Size> { are_warnings(above, indexes, tree, rules) })
          and section.ends_with("{above.join("")}\n# {line}\n")
      }
  }
}

spec fn are_lemmas_used(spans: [Span], tree: Proof, rules: [Rule]) -> Bool {
  opaque

  every span: Span {
    spans.has(span) == any index, rule in rules {
      rule.span == span and rule.soundness is :derived(_) and follows_rule(tree, rules, index)
    }
  }
}

spec fn are_faulty_names(names: [Text], tree: Proof, rules: [Rule]) -> Bool {
  opaque

  every name: Text { names.has(name) == has_faulty(tree, rules, name) }
}

spec fn Section.is_of(self, tree: Proof, goal: Heading?, rules: [Rule], style: Style) -> Bool {
  @heading == goal
    and @is_proved == is_proved(tree, goal, rules)
    and are_lemmas_used(@lemmas_used, tree, rules)
    and are_faulty_names(@faulty_names, tree, rules)
    and ends_with_outcome(@text, tree, goal, rules, style)
}

// The report has a section for each proof, in order, which ends with that proof's own warnings and
// outcome.
spec fn Report.is_of(
  self,
  trees: [Proof],
  assigned: [Heading?],
  stages: Stages,
  style: Style,
) -> Bool {
  assigned.size == trees.size
    and stages.usable.size > trees.size
    and @has_unproved
      == (any i, tree in trees { not is_proved(tree, assigned[i], stages.usable[i]) })
    and @sections.size == trees.size
    and every i, section in @sections {
      section.is_of(trees[i], assigned[i], stages.usable[i], style)
    }
}

// All but the headings and drawings are comments, so the report is itself a file of the same lemmas
// and proofs.
pub fn check_all(source: Str, rules: [Rule], width: Int) -> Report {
  // Each proof is judged by the rules and the lemmas that are proved before it.
  claim if succeeds {
    proofs.read_proofs(source) returns trees
      and headings.assign(headings.read_headings(source), trees) returns assigned
      and any stages: Stages {
        are_stages(stages, trees, assigned, rules)
          and result.is_of(trees, assigned, stages, notation.style_of(source))
      }
  }

  stated = headings.read_headings(source)
  trees = proofs.read_proofs(source)
  assigned = headings.assign(stated, trees)
  style = notation.style_of(source)
  var sections = List<Section>(), has_unproved = false, pen = Pen(style, width)
  var usable = copy rules, unproved = stated.group_by(heading => copy heading.name)
  spec var stages: List<List<Rule>> = [usable]
  for index, tree in trees {
    invariant stages.size == index + 1 and stages[0] == rules and stages[index] == usable
    invariant every i in 0..index {
      theory.is_next_stage(stages[i + 1], stages[i], trees[i], assigned[i])
    }

    invariant has_unproved == any i in 0..index { not is_proved(trees[i], assigned[i], stages[i]) }
    invariant sections.size == index
      and every i, section in sections { section.is_of(trees[i], assigned[i], stages[i], style) }

    (section, gained) =
      check_one(tree, assigned[index], index + 1, usable, unproved, style, edit pen)
    if not section.is_proved { has_unproved = true }
    if gained is some(lemma) {
      unproved[lemma.name].retain(heading => heading.span != lemma.span)
      usable.push(lemma)
    }

    sections.push(section)
    spec stages = stages + [usable]
  }

  prove are_stages(Stages { usable: stages }, trees, assigned, rules)
  Report { sections, has_unproved }
}

// Also returns the rule that the proof gives to those after it, if it proves a lemma.
fn check_one(
  tree: Proof,
  goal: Heading?,
  number: Int,
  rules: [Rule],
  unproved: Unproved,
  style: Style,
  edit pen: Pen,
) -> (Section, Rule?) {
  claim result.0.is_of(tree, goal, rules, style)
  claim if goal is some(heading) and result.0.is_proved {
    result.1 is some(lemma) and is_rule_for(lemma, heading, tree, rules)
  } else {
    result.1 is none
  }

  // The pen is asked to mark the faulty steps, and no others.
  claim before Pen.redraw(_, drawn, marks) {
    drawn == tree and every span: Span { marks.has(span) == faulty_in(tree, rules).has(span) }
  }

  verdict = check.check(tree, rules)
  outcome = goals.outcome(tree, goal, verdict)
  title = "Proof {number}, which ends on line {tree.last_line()}"
  stated: Text = if goal is some(heading) { "{heading.show(style)}\n\n" } else { "" }
  drawing = pen.redraw(tree, marks_of(verdict))
  remarks = describe(verdict, unproved, style).join("\n# ")
  indexes = theory.sources_of(verdict.relied_on(rules), rules)
  warnings = indexes.map(index => warning(rules[index]))
  prove are_warnings(warnings, indexes, tree, rules)
  line = last_line(tree, verdict, outcome, style)
  prove is_outcome(line, tree, goal, rules, style)
  ending = "{warnings.join("")}\n# {line}\n"
  text = "# {title}\n\n{stated}{drawing}\n# {remarks}{ending}"
  prove text.ends_with("\n# {line}\n")
  prove ends_with_outcome(text, tree, goal, rules, style)
  lemmas_used = verdict.followed
    .filter(index => rules[index].soundness is :derived(_))
    .map(index => rules[index].span)
  prove are_lemmas_used(lemmas_used, tree, rules)
  faulty_names = verdict.faults.map(fault => copy fault.rule)
  prove are_faulty_names(faulty_names, tree, rules)
  section = Section {
    text,
    heading: goal,
    is_proved: outcome is :proved,
    lemmas_used,
    faulty_names,
  }

  if outcome is :proved and goal is some(heading) {
    proof if indexes.is_empty() { soundness.lemma_is_valid(heading, tree, rules) }
    return (section, theory.as_rule(heading, indexes))
  }

  (section, none)
}

fn marks_of(verdict: Verdict) -> Marks {
  claim every fault in verdict.faults { result.has(fault.span) }

  // A mark has the number that its fault is explained under.
  claim every span, number in result {
    1 <= number <= verdict.faults.size and verdict.faults[number - 1].span == span
  }

  var marks = Marks()
  for index, fault in verdict.faults { marks[fault.span] = index + 1 }
  marks
}

// Explains each fault, and lists the open assumptions.
fn describe(verdict: Verdict, unproved: Unproved, style: Style) -> List<Text> {
  var lines = List<Text>()
  for index, fault in verdict.faults {
    lines.push("{page.mark(index + 1)} The step at {place(fault.span)} is faulty.")
    for line in explain(fault, unproved.get(fault.rule) else [], style) { lines.push("  {line}") }
  }

  lines.push(if verdict.open.is_empty() { "No assumptions are open." } else { "Open assumptions:" })
  for assumption in verdict.open {
    remark: Str = if assumption.label is none { "" } else { ", which no step below it closes" }
    lines.push("  {located(assumption, style)}{remark}")
  }

  lines
}

// Gives a whole comment, with the line break before it.
fn warning(rule: Rule) -> Text {
  claim is_warning(result, rule)

  trouble: Text = match rule.soundness {
    :sound | :derived(_) => panic("a sound rule or a lemma is never warned of")
    :untried => "has over {truth.max_placeholders} placeholders, so it wasn't tried"
    :unsound(row) if row.placeholders.is_empty() => "is unsound: it always fails"
    :unsound(row) => {
      values = row.placeholders.map(name => "{name} = {row.truths.has(name)}")
      "is unsound: it fails when {values.join(", ")}"
    }
  }

  "\n# Warning: {rule.name}, at {place(rule.span)} in the rules, {trouble}."
}

fn last_line(tree: Proof, verdict: Verdict, outcome: Outcome, style: Style) -> Text {
  claim match outcome {
    :proved => any given: List<Text> {
      are_formulas_of(given, verdict.open, style)
        and is_sequent(result, given, tree.formula(), style)
    }
    :faulty(_) => is_denial(result)
    :other_conclusion(wanted) => is_contrast(result, tree.formula(), wanted, style)
    :not_assumed(extra) => lists_extra(result, extra, style)
  }

  match outcome {
    :proved => sequent(shown_once(verdict.open, style), tree.formula(), style)
    :faulty(count) => "Not proved: {count.with_noun("faulty step", "faulty steps")}."
    :other_conclusion(wanted) =>
      "Not proved: it ends with {tree.formula().show(style)}, and not with {wanted.show(style)}."
    :not_assumed(extra) =>
      "Not proved: the lemma doesn't assume {shown_once(extra, style).join(", ")}."
  }
}

fn shown_once(open: [Assumption], style: Style) -> List<Text> {
  claim are_formulas_of(result, open, style)

  Set.of(open.map(assumption => assumption.formula.show(style))).keys()
}

fn sequent(given: [Text], conclusion: Formula, style: Style) -> Text {
  claim is_sequent(result, given, conclusion, style)

  left: Text = if given.is_empty() { "" } else { "{given.join(", ")} " }
  "Proved: {left}{style.turnstile} {conclusion.show(style)}"
}

// `unproved` has the lemmas of the step's name that its proof can't use.
fn explain(fault: Fault, unproved: [Heading], style: Style) -> List<Text> {
  reasons: List<Text> = match fault.objection {
    :unknown_rule => if unproved.is_empty() { ["No rule is named {fault.rule}."] } else { [] }
    :idle_label(label) => [
      "No open assumption above it has the label {label}, and it can't close any on another branch.",
      "If it's meant to close nothing, leave the label off.",
    ]
    :misfits(misfits) => misfits.map(
      misfit => "{summary(misfit.rule, style)}, but {why_not(misfit.rule, misfit.reason, style)}."
    )
  }

  reasons + unproved.map(
    lemma => "Lemma {lemma.name}, on line {lemma.span.line}, isn't proved before this proof."
  )
}

fn summary(rule: Rule, style: Style) -> Text {
  premises = rule.premises.map(premise => premise.pattern.show(style))
  given = if premises.is_empty() { "nothing" } else { premises.join(", ") }
  "{rule.name} goes from {given} to {rule.conclusion.show(style)}"
}

fn why_not(rule: Rule, reason: Reason, style: Style) -> Text {
  match reason {
    :premise_count(count) => "the step has {count.with_noun("premise", "premises")}"
    :unmet(part, _, :clash(placeholder, earlier, now)) => "{placeholder} is already {earlier.show(style)}, and {name_of(part, style)} would make it {now.show(style)}"
    :unmet(:closed(closing), _, :shape) if rule.premises[closing.premise].closable.is_empty() => "it can't close {located(closing.assumption, style)}, or anything else above premise {closing.premise + 1}"
    :unmet(part, demand, :shape) => {
      forms = demand.patterns.map(pattern => pattern.show(style)).join(" or ")
      "{name_of(part, style)} doesn't have the form {forms}"
    }
  }
}

fn name_of(part: Part, style: Style) -> Text {
  match part {
    :premise(index) => "premise {index + 1}"
    :conclusion => "the conclusion"
    :closed(closing) => located(closing.assumption, style)
  }
}

fn located(assumption: Assumption, style: Style) -> Text {
  "{assumption.show(style)} at {place(assumption.span)}"
}

fn place(span: Span) -> Text { "{span.line}:{span.start}" }
