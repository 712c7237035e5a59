// Redraws a proof compactly, with a mark on each faulty step. Branches that don't fit in the width
// are drawn on their own, above the tree that they belong to.
import ./drawing { Drawing, Foot }
import ./formula { Style }
import ./page { Span, width_of }
import ./proofs { Proof, Step }

// One pen draws all the proofs of a file, so that no two branches get the same tag.
pub type Pen { style: Style, width: Int, tags_used: Int = 0, pieces: List<Text> = [] }

// The number of each faulty step, by its bar.
pub type Marks = Map<Span, Int>

pub fn Pen.new(style: Style, width: Int) -> Pen { Pen { style, width } }

pub fn Pen.redraw(edit self, tree: Proof, marks: Marks) -> Text {
  // Any branch may turn out to need a tag, so each leaves room for the longest that it could get.
  tag_room = width_of(tag(@tags_used + step_count(tree)))
  trunk = @draw(tree, marks, tag_room, is_trunk: true)
  @pieces.push(trunk.text())
  replace(edit @pieces, []).join("\n")
}

fn Pen.draw(
  edit self,
  tree: Proof,
  marks: Marks,
  tag_room: Int,
  is_trunk: Bool = false,
) -> Drawing {
  step = match tree {
    :assumption(assumption) => return drawing.leaf(assumption.show(@style))
    :step(step) => step
  }

  var premises = step.premises.map(premise => @draw(premise, marks, tag_room))
  foot = Foot {
    dash: @style.dash,
    edge: edge_of(step, marks),
    conclusion: step.conclusion.show(@style),
    room_after: if is_trunk { 0 } else { tag_room },
  }

  @cut_to_fit(step, edit premises, foot, tag_room)
  drawing.step(premises, foot)
}

// Moves the widest branches elsewhere, until the step fits or is as narrow as a bare step would be.
fn Pen.cut_to_fit(edit self, step: Step, edit premises: List<Drawing>, foot: Foot, tag_room: Int) {
  if drawing.step_width(premises, foot) <= @width { return }
  var branches = List<Size>(), bare = List<Drawing>()
  for index, premise in step.premises {
    if premise is :step(_) {
      branches.push(index)
      bare.push(drawing.leaf(premise.formula().show(@style) + " ".repeat(tag_room)))
    } else {
      bare.push(premises[index])
    }
  }

  goal = max(@width, drawing.step_width(bare, foot))
  for index in branches.sorted_by(index => -premises[index].width()) {
    if drawing.step_width(premises, foot) <= goal { return }
    @tags_used += 1
    stand_in = drawing.leaf(step.premises[index].formula().show(@style) + tag(@tags_used))
    var branch = replace(edit premises[index], stand_in)
    branch.add_to_conclusion(tag(@tags_used))
    @pieces.push(branch.text())
  }
}

fn tag(number: Int) -> Text { " @{number}" }

fn step_count(tree: Proof) -> Int {
  if tree is :step(step) { 1 + step.premises.sum(premise => step_count(premise)) } else { 0 }
}

fn edge_of(step: Step, marks: Marks) -> Text {
  var edge = copy step.rule
  if not step.labels.is_empty() { edge.add("^{step.labels.join(",")}") }
  if marks.get(step.span) is some(number) { edge.add(" {page.mark(number)}") }
  edge
}
