// Redraws a proof compactly, with a mark on each faulty step.
import ./drawing { Drawing, Foot }
import ./formula { Style }
import ./page { Span }
import ./proofs { Proof, Step }

// `marks` has the number of each faulty step, by its bar.
pub fn redraw(tree: Proof, marks: Map<Span, Int>, style: Style) -> Text {
  draw(tree, marks, style).text()
}

fn draw(tree: Proof, marks: Map<Span, Int>, style: Style) -> Drawing {
  match tree {
    :assumption(assumption) => drawing.leaf(assumption.show(style))
    :step(step) => drawing.step(
      step.premises.map(premise => draw(premise, marks, style)),
      foot_of(step, marks, style),
    )
  }
}

fn foot_of(step: Step, marks: Map<Span, Int>, style: Style) -> Foot {
  var edge = copy step.rule
  if not step.labels.is_empty() { edge.add("^{step.labels.join(",")}") }
  if marks.get(step.span) is some(number) { edge.add(" {page.mark(number)}") }
  Foot { dash: style.dash, edge, conclusion: step.conclusion.show(style) }
}
