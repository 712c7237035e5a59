// Checks each proof in a file, and writes a section for it.
import ./check { Verdict, faulty_in }
import ./drafts { Marks }
import ./formula { Style }
import ./goals { is_proved }
import ./headings { Heading }
import ./notation
import ./page { Span }
import ./proofs { Proof }
import ./redraw { Pen }
import ./report_spec {
  are_faulty_names, are_lemmas_used, are_warnings, ends_with_outcome, is_outcome, is_report_of,
  is_section_of,
}
import ./rules { Rule }
import ./soundness
import ./theory { Stages, are_stages, is_rule_for }
import ./wording { Unproved }

pub data Report { sections: List<Section>, has_unproved: Bool }

// `lemmas_used` has the span of the heading of each lemma that a step of the proof follows, and
// `faulty_names` has the name on each faulty step.
pub data Section {
  text: Text,
  heading: Heading?,
  is_proved: Bool,
  lemmas_used: List<Span>,
  faulty_names: List<Text>,
}

pub fn Report.text(self) -> Text {
  claim result == @sections.map(section => section.text).join("\n")

  @sections.map(section => section.text[..]).join("\n")
}

// All but the headings and drawings are comments, so the report is itself a file of the same lemmas
// and proofs.
pub fn check_all(source: Str, rules: [Rule], width: Int) -> Report {
  // Each proof is judged by the rules and the lemmas that are proved before it.
  claim if succeeds {
    proofs.read_proofs(source) returns trees
      and headings.assign(headings.read_headings(source), trees) returns assigned
      and any stages: Stages {
        are_stages(stages, trees, assigned, rules)
          and is_report_of(result, trees, assigned, stages, notation.style_of(source))
      }
  }

  stated = headings.read_headings(source)
  trees = proofs.read_proofs(source)
  assigned = headings.assign(stated, trees)
  style = notation.style_of(source)
  var sections = List<Section>(), has_unproved = false, pen = Pen(style, width)
  var usable = copy rules, unproved = stated.group_by(heading => copy heading.name)
  spec var stages: List<List<Rule>> = [usable]
  for index, tree in trees {
    invariant stages.size == index + 1 and stages[0] == rules and stages[index] == usable
    invariant every i in 0..index {
      theory.is_next_stage(stages[i + 1], stages[i], trees[i], assigned[i])
    }

    invariant has_unproved == any i in 0..index { not is_proved(trees[i], assigned[i], stages[i]) }
    invariant sections.size == index and every i, section in sections {
      is_section_of(section, trees[i], assigned[i], stages[i], style)
    }

    (section, gained) =
      check_one(tree, assigned[index], index + 1, usable, unproved, style, edit pen)
    if not section.is_proved { has_unproved = true }
    if gained is some(lemma) {
      unproved[lemma.name].retain(heading => heading.span != lemma.span)
      usable.push(lemma)
    }

    sections.push(section)
    spec stages = stages + [usable]
  }

  prove are_stages(Stages { usable: stages }, trees, assigned, rules)
  Report { sections, has_unproved }
}

// Also returns the rule that the proof gives to those after it, if it proves a lemma.
fn check_one(
  tree: Proof,
  goal: Heading?,
  number: Int,
  rules: [Rule],
  unproved: Unproved,
  style: Style,
  edit pen: Pen,
) -> (Section, Rule?) {
  claim is_section_of(result.0, tree, goal, rules, style)
  claim if goal is some(heading) and result.0.is_proved {
    result.1 is some(lemma) and is_rule_for(lemma, heading, tree, rules)
  } else {
    result.1 is none
  }

  // The pen is asked to mark the faulty steps, and no others.
  claim before Pen.redraw(_, drawn, marks) {
    drawn == tree and every span: Span { marks.has(span) == faulty_in(tree, rules).has(span) }
  }

  verdict = check.check(tree, rules)
  outcome = goals.outcome(tree, goal, verdict)
  title = "Proof {number}, which ends on line {tree.last_line()}"
  stated: Text = if goal is some(heading) { "{heading.show(style)}\n\n" } else { "" }
  drawing = pen.redraw(tree, marks_of(verdict))
  remarks = wording.describe(verdict, unproved, style).join("\n# ")
  indexes = theory.sources_of(verdict.relied_on(rules), rules)
  warnings = indexes.map(index => wording.warning(rules[index]))
  prove are_warnings(warnings, indexes, tree, rules)
  line = wording.last_line(tree, verdict, outcome, style)
  prove is_outcome(line, tree, goal, rules, style)
  ending = "{warnings.join("")}\n# {line}\n"
  text = "# {title}\n\n{stated}{drawing}\n# {remarks}{ending}"
  prove text.ends_with("\n# {line}\n")
  prove ends_with_outcome(text, tree, goal, rules, style)
  lemmas_used = verdict.followed
    .filter(index => rules[index].soundness is :derived(_))
    .map(index => rules[index].span)
  prove are_lemmas_used(lemmas_used, tree, rules)
  faulty_names = verdict.faults.map(fault => copy fault.rule)
  prove are_faulty_names(faulty_names, tree, rules)
  section = Section {
    text,
    heading: goal,
    is_proved: outcome is :proved,
    lemmas_used,
    faulty_names,
  }

  if outcome is :proved and goal is some(heading) {
    proof if indexes.is_empty() { soundness.lemma_is_valid(heading, tree, rules) }
    return (section, theory.as_rule(heading, indexes))
  }

  (section, none)
}

fn marks_of(verdict: Verdict) -> Marks {
  claim every fault in verdict.faults { result.has(fault.span) }

  // A mark has the number that its fault is explained under.
  claim every span, number in result {
    1 <= number <= verdict.faults.size and verdict.faults[number - 1].span == span
  }

  var marks = Marks()
  for index, fault in verdict.faults { marks[fault.span] = index + 1 }
  marks
}
