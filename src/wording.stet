// Puts a proof's faults, open assumptions, warnings and last line into words.
import ./check { Fault, Verdict }
import ./formula { Formula, Style }
import ./goals { Outcome }
import ./headings { Heading }
import ./page { Span }
import ./proofs { Assumption, Proof }
import ./report_spec {
  are_formulas_of, is_contrast, is_denial, is_sequent, is_warning, lists_extra,
}
import ./rules { Rule }
import ./soundness
import ./steps { Part, Reason }

// The lemmas that a proof can't use, by name and in order.
pub type Unproved = Map<Text, List<Heading>>

// Explains each fault, and lists the open assumptions.
pub fn describe(verdict: Verdict, unproved: Unproved, style: Style) -> List<Text> {
  var lines = List<Text>()
  for index, fault in verdict.faults {
    lines.push("{page.mark(index + 1)} The step at {place(fault.span)} is faulty.")
    for line in explain(fault, unproved.get(fault.rule_name) else [], style) {
      lines.push("  {line}")
    }
  }

  lines.push(if verdict.open.is_empty() { "No assumptions are open." } else { "Open assumptions:" })
  for assumption in verdict.open {
    remark: Str = if assumption.label is none { "" } else { ", which no step below it closes" }
    lines.push("  {located(assumption, style)}{remark}")
  }

  lines
}

// Gives a whole comment, with the line break before it.
pub fn warning(rule: Rule) -> Text {
  claim is_warning(result, rule)

  trouble: Text = match rule.soundness {
    :sound | :derived(_) => panic("a sound rule or a lemma is never warned of")
    :untried => "has over {soundness.max_placeholders} placeholders, so it wasn't tried"
    :unsound(row) if row.placeholders.is_empty() => "is unsound: it always fails"
    :unsound(row) => {
      values = row.placeholders.map(name => "{name} = {row.truths.has(name)}")
      "is unsound: it fails when {values.join(", ")}"
    }
  }

  "\n# Warning: {rule.name}, at {place(rule.span)} in the rules, {trouble}."
}

pub fn last_line(tree: Proof, verdict: Verdict, outcome: Outcome, style: Style) -> Text {
  claim match outcome {
    :proved => any given: List<Text> {
      are_formulas_of(given, verdict.open, style)
        and is_sequent(result, given, tree.formula(), style)
    }
    :faulty(_) => is_denial(result)
    :other_conclusion(wanted) => is_contrast(result, tree.formula(), wanted, style)
    :not_assumed(extra) => lists_extra(result, extra, style)
  }

  match outcome {
    :proved => sequent(shown_once(verdict.open, style), tree.formula(), style)
    :faulty(count) => "Not proved: {count.with_noun("faulty step", "faulty steps")}."
    :other_conclusion(wanted) =>
      "Not proved: it ends with {tree.formula().show(style)}, and not with {wanted.show(style)}."
    :not_assumed(extra) =>
      "Not proved: the lemma doesn't assume {shown_once(extra, style).join(", ")}."
  }
}

fn shown_once(open: [Assumption], style: Style) -> List<Text> {
  claim are_formulas_of(result, open, style)

  Set.of(open.map(assumption => assumption.formula.show(style))).keys()
}

fn sequent(given: [Text], conclusion: Formula, style: Style) -> Text {
  claim is_sequent(result, given, conclusion, style)

  left: Text = if given.is_empty() { "" } else { "{given.join(", ")} " }
  "Proved: {left}{style.turnstile} {conclusion.show(style)}"
}

// `unproved` has the lemmas of the step's name that its proof can't use.
fn explain(fault: Fault, unproved: [Heading], style: Style) -> List<Text> {
  reasons: List<Text> = match fault.objection {
    :unknown_rule => if unproved.is_empty() { ["No rule is named {fault.rule_name}."] } else { [] }
    :idle_label(label) => [
      "No open assumption above it has the label {label}, and it can't close any on another branch.",
      "If it's meant to close nothing, leave the label off.",
    ]
    :misfits(misfits) => misfits.map(
      misfit => "{summary(misfit.rule, style)}, but {why_not(misfit.rule, misfit.reason, style)}."
    )
  }

  reasons + unproved.map(
    lemma => "Lemma {lemma.name}, on line {lemma.span.line}, isn't proved before this proof."
  )
}

fn summary(rule: Rule, style: Style) -> Text {
  premises = rule.premises.map(premise => premise.pattern.show(style))
  given = if premises.is_empty() { "nothing" } else { premises.join(", ") }
  "{rule.name} goes from {given} to {rule.conclusion.show(style)}"
}

fn why_not(rule: Rule, reason: Reason, style: Style) -> Text {
  match reason {
    :premise_count(count) => "the step has {count.with_noun("premise", "premises")}"
    :unmet(part, _, :clash(placeholder, earlier, now)) => "{placeholder} is already {earlier.show(style)}, and {name_of(part, style)} would make it {now.show(style)}"
    :unmet(:closed(closing), _, :shape) if rule.premises[closing.premise].closable.is_empty() => "it can't close {located(closing.assumption, style)}, or anything else above premise {closing.premise + 1}"
    :unmet(part, demand, :shape) => {
      forms = demand.patterns.map(pattern => pattern.show(style)).join(" or ")
      "{name_of(part, style)} doesn't have the form {forms}"
    }
  }
}

fn name_of(part: Part, style: Style) -> Text {
  match part {
    :premise(index) => "premise {index + 1}"
    :conclusion => "the conclusion"
    :closed(closing) => located(closing.assumption, style)
  }
}

fn located(assumption: Assumption, style: Style) -> Text {
  "{assumption.show(style)} at {place(assumption.span)}"
}

fn place(span: Span) -> Text { "{span.line}:{span.start}" }
