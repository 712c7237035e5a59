// Writes the report's section on each proof: its title, heading, drawing, remarks and ending.
import ./check { Verdict, faulty_in }
import ./drafts { Marks }
import ./formula { Style }
import ./headings { Heading }
import ./judgments { Judgment }
import ./page { Span }
import ./redraw { Pen }
import ./report_spec { are_warnings, ends_with_outcome, is_outcome, is_section_of }
import ./wording { Unproved }

// `--only` chooses sections by all but their text. `lemmas_used` has the span of the heading of
// each lemma that a step of the proof follows, and `faulty_names` has the name on each faulty step.
pub data Section {
  text: Text,
  heading: Heading?,
  is_proved: Bool,
  lemmas_used: List<Span>,
  faulty_names: List<Text>,
}

// One writer is given all the proofs of a file, in order.
pub type Writer { pub readonly style: Style, pen: Pen, unproved: Unproved }

// `stated` has all of the file's headings.
pub fn Writer.new(stated: [Heading], style: Style, width: Int) -> Writer {
  Writer { style, pen: Pen(style, width), unproved: stated.group_by(heading => copy heading.name) }
}

pub fn Writer.write(edit self, number: Int, judged: Judgment) -> Section {
  claim @style == old @style
  claim is_section_of(result, judged.tree, judged.goal, judged.rules, @style)

  // The pen is asked to mark the faulty steps, and no others.
  claim before Pen.redraw(_, drawn, marks) {
    drawn == judged.tree and every span: Span {
      marks.has(span) == faulty_in(judged.tree, judged.rules).has(span)
    }
  }

  title = "Proof {number}, which ends on line {judged.tree.last_line()}"
  stated: Text = if judged.goal is some(heading) { "{heading.show(@style)}\n\n" } else { "" }
  drawing = @pen.redraw(judged.tree, marks_of(judged.verdict))
  remarks = wording.describe(judged.verdict, @unproved, @style).join("\n# ")
  ending = ending_of(judged, @style)
  if judged.is_proved() and judged.goal is some(heading) {
    @unproved[heading.name].retain(other => other.span != heading.span)
  }

  Section {
    text: "# {title}\n\n{stated}{drawing}\n# {remarks}{ending}",
    heading: judged.goal,
    is_proved: judged.is_proved(),
    lemmas_used: judged.lemmas_used(),
    faulty_names: judged.faulty_names(),
  }
}

// The warnings and the last line.
fn ending_of(judged: Judgment, style: Style) -> Text {
  claim ends_with_outcome(result, judged.tree, judged.goal, judged.rules, style)

  warnings = judged.sources.map(index => wording.warning(judged.rules[index]))
  prove are_warnings(warnings, judged.sources, judged.tree, judged.rules)
  line = wording.last_line(judged.tree, judged.verdict, judged.outcome, style)
  prove is_outcome(line, judged.tree, judged.goal, judged.rules, style)
  ending = "{warnings.join("")}\n# {line}\n"
  prove ending.ends_with("\n# {line}\n")
  ending
}

fn marks_of(verdict: Verdict) -> Marks {
  claim every fault in verdict.faults { result.has(fault.span) }

  // A mark has the number that its fault is explained under.
  claim every span, number in result {
    1 <= number <= verdict.faults.size and verdict.faults[number - 1].span == span
  }

  var marks = Marks()
  for index, fault in verdict.faults { marks[fault.span] = index + 1 }
  marks
}
