// What a report has to say of each proof, for the claims of the code that writes it. None of this
// runs, and it spells the words out again so that one slip can't change both.
import ./check { faulty_in, follows_rule, has_faulty, open_in }
import ./formula { Formula, Style }
import ./goals { is_proved }
import ./headings { Heading }
import ./page { Span }
import ./proofs { Assumption, Proof }
import ./report { Report }
import ./rules { Rule }
import ./sections { Section }
import ./theory { Stages, are_sources }
import ./soundness { TruthRow }

// The line says "Proved" only of a proof that's proved, and then gives its conclusion, and the
// formulas of its open assumptions and no others.
pub spec fn is_outcome(
  line: Str,
  tree: Proof,
  goal: Heading?,
  rules: [Rule],
  style: Style,
) -> Bool {
  opaque

  if faulty_in(tree, rules).size > 0 { return is_denial(line) }
  if goal is some(heading) and not is_proved(tree, goal, rules) {
    if tree.formula() != heading.conclusion {
      return is_contrast(line, tree.formula(), heading.conclusion, style)
    }

    extra = open_in(tree, rules).filter(each => not heading.premises.has(each.formula))
    return lists_extra(line, extra, style)
  }

  any given: List<Text> {
    are_formulas_of(given, open_in(tree, rules), style)
      and is_sequent(line, given, tree.formula(), style)
  }
}

pub spec fn is_contrast(line: Str, reached: Formula, wanted: Formula, style: Style) -> Bool {
  line == "Not proved: it ends with {reached.show(style)}, and not with {wanted.show(style)}."
}

pub spec fn lists_extra(line: Str, extra: [Assumption], style: Style) -> Bool {
  any shown: List<Text> {
    are_formulas_of(shown, extra, style)
      and line == "Not proved: the lemma doesn't assume {shown.join(", ")}."
  }
}

pub spec fn is_denial(line: Str) -> Bool { line.starts_with("Not proved: ") and not line.has('\n') }

pub spec fn are_formulas_of(given: [Text], open: [Assumption], style: Style) -> Bool {
  (every assumption in open { given.has(assumption.formula.show(style)) })
    and every shown in given {
      any assumption in open { assumption.formula.show(style) == shown }
    }
}

pub spec fn is_sequent(line: Str, given: [Text], conclusion: Formula, style: Style) -> Bool {
  if given.is_empty() {
    return line == "Proved: {style.turnstile} {conclusion.show(style)}"
  }

  line == "Proved: {given.join(", ")} {style.turnstile} {conclusion.show(style)}"
}

// There's one warning for each rule that the proof relies on, in the rules' order, and no other.
pub spec fn are_warnings(lines: [Text], indexes: [Size], tree: Proof, rules: [Rule]) -> Bool {
  opaque

  are_sources(indexes, tree, rules)
    and lines.size == indexes.size
    and every i, index in indexes { index < rules.size and is_warning(lines[i], rules[index]) }
}

// The line names the rule and its place, and shows the row that was found for it.
pub spec fn is_warning(line: Str, rule: Rule) -> Bool {
  opening = "\n# Warning: {rule.name}, at {rule.span.line}:{rule.span.start} in the rules,"
  match rule.soundness {
    :sound | :derived(_) => false
    :untried => line == opening + " has over 16 placeholders, so it wasn't tried."
    :unsound(row) if row.placeholders.is_empty() =>
      line == opening + " is unsound: it always fails."
    :unsound(row) => any values: List<Text> {
      are_values_on(values, row)
        and line == opening + " is unsound: it fails when {values.join(", ")}."
    }
  }
}

spec fn are_values_on(values: [Text], row: TruthRow) -> Bool {
  values.size == row.placeholders.size and every i, name in row.placeholders {
    if row.truths.has(name) { values[i] == "{name} = true" } else { values[i] == "{name} = false" }
  }
}

// The section ends with its outcome, and has its warnings just above that.
pub spec fn ends_with_outcome(
  section: Str,
  tree: Proof,
  goal: Heading?,
  rules: [Rule],
  style: Style,
) -> Bool {
  any line: Text {
    is_outcome(line, tree, goal, rules, style)
      and section.ends_with("\n# {line}\n")
      and any above: List<Text> {
        (any indexes: List<Size> { are_warnings(above, indexes, tree, rules) })
          and section.ends_with("{above.join("")}\n# {line}\n")
      }
  }
}

pub spec fn are_lemmas_used(spans: [Span], tree: Proof, rules: [Rule]) -> Bool {
  opaque

  every span: Span {
    spans.has(span) == any index, rule in rules {
      rule.span == span and rule.soundness is :derived(_) and follows_rule(tree, rules, index)
    }
  }
}

pub spec fn are_faulty_names(names: [Text], tree: Proof, rules: [Rule]) -> Bool {
  opaque

  every name: Text { names.has(name) == has_faulty(tree, rules, name) }
}

pub spec fn is_section_of(
  section: Section,
  tree: Proof,
  goal: Heading?,
  rules: [Rule],
  style: Style,
) -> Bool {
  section.heading == goal
    and section.is_proved == is_proved(tree, goal, rules)
    and are_lemmas_used(section.lemmas_used, tree, rules)
    and are_faulty_names(section.faulty_names, tree, rules)
    and ends_with_outcome(section.text, tree, goal, rules, style)
}

// The report has a section for each proof, in order, which ends with that proof's own warnings and
// outcome.
pub spec fn is_report_of(
  report: Report,
  trees: [Proof],
  assigned: [Heading?],
  stages: Stages,
  style: Style,
) -> Bool {
  assigned.size == trees.size
    and stages.usable.size > trees.size
    and report.has_unproved
      == (any i, tree in trees { not is_proved(tree, assigned[i], stages.usable[i]) })
    and report.sections.size == trees.size
    and every i, section in report.sections {
      is_section_of(section, trees[i], assigned[i], stages.usable[i], style)
    }
}
