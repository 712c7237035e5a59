// Checks each proof in a file, and puts the verdicts into words.
import ./check { Fault, Verdict }
import ./formula { Formula, Style }
import ./page { Span }
import ./proofs { Assumption, Proof }
import ./notation
import ./redraw { Marks, Pen }
import ./rules { Rule }
import ./steps { Part, Reason }

pub data Report { text: Text, has_faults: Bool }

// All but the drawings are comments, so the report is itself a file of the same proofs.
pub fn check_all(source: Str, rules: [Rule], width: Int) -> Report {
  style = notation.style_of(source)
  var sections = List<Text>(), has_faults = false, pen = Pen(style, width)
  for index, tree in proofs.read_proofs(source) {
    :step(last) = tree else panic("every proof ends with a bar")
    verdict = check.check(tree, rules)
    if not verdict.faults.is_empty() { has_faults = true }
    sections.push("# Proof {index + 1}, which ends on line {last.span.line + 1}\n")
    sections.push(pen.redraw(tree, marks_of(verdict)))
    sections.push(describe(tree, verdict, style).map(line => "# {line}\n").join(""))
  }

  Report { text: sections.join("\n"), has_faults }
}

fn marks_of(verdict: Verdict) -> Marks {
  var marks = Marks()
  for index, fault in verdict.faults { marks[fault.span] = index + 1 }
  marks
}

// Explains each fault, lists the open assumptions, and says what was proved.
fn describe(tree: Proof, verdict: Verdict, style: Style) -> List<Text> {
  var lines = List<Text>()
  for index, fault in verdict.faults {
    lines.push("{page.mark(index + 1)} The step at {place(fault.span)} is faulty.")
    for line in explain(fault, style) { lines.push("  {line}") }
  }

  lines.push(if verdict.open.is_empty() { "No assumptions are open." } else { "Open assumptions:" })
  for assumption in verdict.open {
    remark: Str = if assumption.label is none { "" } else { ", which no step below it closes" }
    lines.push("  {located(assumption, style)}{remark}")
  }

  lines.push(
    if verdict.faults.is_empty() {
      "Proved: {sequent(verdict.open, tree.formula(), style)}"
    } else {
      "Not proved: {verdict.faults.size.with_noun("faulty step", "faulty steps")}."
    }
  )
  lines
}

fn sequent(open: [Assumption], conclusion: Formula, style: Style) -> Text {
  given = Set.of(open.map(assumption => assumption.formula.show(style))).keys().join(", ")
  "{given} {style.turnstile} {conclusion.show(style)}".trim_start()
}

fn explain(fault: Fault, style: Style) -> List<Text> {
  match fault.objection {
    :unknown_rule => ["No rule is named {fault.rule}."]
    :idle_label(label) => [
      "No open assumption above it has the label {label}, and it can't close any on another branch.",
      "If it's meant to close nothing, leave the label off.",
    ]
    :misfits(misfits) => misfits.map(
      misfit => "{summary(misfit.rule, style)}, but {why_not(misfit.rule, misfit.reason, style)}."
    )
  }
}

fn summary(rule: Rule, style: Style) -> Text {
  premises = rule.premises.map(premise => premise.pattern.show(style))
  given = if premises.is_empty() { "nothing" } else { premises.join(", ") }
  "{rule.name} goes from {given} to {rule.conclusion.show(style)}"
}

fn why_not(rule: Rule, reason: Reason, style: Style) -> Text {
  match reason {
    :premise_count(count) => "the step has {count.with_noun("premise", "premises")}"
    :unmet(part, _, :clash(placeholder, earlier, now)) => "{placeholder} is already {earlier.show(style)}, and {name_of(part, style)} would make it {now.show(style)}"
    :unmet(:closed(closing), _, :shape) if rule.premises[closing.premise].closable.is_empty() => "it can't close {located(closing.assumption, style)}, or anything else above premise {closing.premise + 1}"
    :unmet(part, demand, :shape) => {
      forms = demand.patterns.map(pattern => pattern.show(style)).join(" or ")
      "{name_of(part, style)} doesn't have the form {forms}"
    }
  }
}

fn name_of(part: Part, style: Style) -> Text {
  match part {
    :premise(index) => "premise {index + 1}"
    :conclusion => "the conclusion"
    :closed(closing) => located(closing.assumption, style)
  }
}

fn located(assumption: Assumption, style: Style) -> Text {
  "{assumption.show(style)} at {place(assumption.span)}"
}

fn place(span: Span) -> Text { "{span.line}:{span.start}" }
