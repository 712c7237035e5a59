// Draws one proof to one width, with the tags that it's told to use. Branches that don't fit are
// cut off and drawn on their own, above the tree that they belong to.
import ./drawing { Drawing, Foot }
import ./formula { Style }
import ./page { Span, width_of }
import ./proofs { Proof, Step }

// The number of each faulty step, by its bar.
pub type Marks = Map<Span, Int>

// The tags are numbered on from `tags_before`, and written with the ten signs in `digits`.
pub data Settings { style: Style, width: Int, tags_before: Int = 0, digits: Str = "0123456789" }

// A finished drawing. `cuts` has the bar and the index of each premise whose branch is a piece of
// its own, and the trunk is the last piece.
pub type Draft { pieces: List<Text>, cuts: List<(Span, Int)> }

// The work in hand, with the branches that have been cut off so far.
type Drafter { settings: Settings, pieces: List<Text> = [], cuts: List<(Span, Int)> = [] }

pub fn Draft.new(tree: Proof, marks: Marks, settings: Settings) -> Draft {
  var drafter = Drafter { settings }

  // Any branch may turn out to need a tag, so each leaves room for the longest that it could get.
  tag_room = width_of(drafter.tag(step_count(tree)))
  trunk = drafter.draw(tree, marks, tag_room, is_trunk: true)
  drafter.pieces.push(trunk.text())
  Draft { pieces: take drafter.pieces, cuts: take drafter.cuts }
}

pub fn Draft.text(self) -> Text { @pieces.join("\n") }

pub fn Draft.tag_count(self) -> Int { @cuts.size }

pub fn Draft.fits(self, width: Int) -> Bool {
  @pieces.all(piece => piece.lines().all(line => width_of(line) <= width))
}

pub fn Draft.has_shape_of(self, other: Draft) -> Bool { @cuts == other.cuts }

fn Drafter.draw(
  edit self,
  tree: Proof,
  marks: Marks,
  tag_room: Int,
  is_trunk: Bool = false,
) -> Drawing {
  step = match tree {
    :assumption(assumption) => return drawing.leaf(assumption.show(@settings.style))
    :step(step) => step
  }

  var premises = step.premises.map(premise => @draw(premise, marks, tag_room))
  foot = Foot {
    dash: @settings.style.dash,
    edge: edge_of(step, marks),
    conclusion: step.conclusion.show(@settings.style),
    room_after: if is_trunk { 0 } else { tag_room },
  }

  @cut_to_fit(step, edit premises, foot)
  drawing.step(premises, foot)
}

// Moves the widest branches elsewhere, until the step fits or is as narrow as a bare step would be.
fn Drafter.cut_to_fit(edit self, step: Step, edit premises: List<Drawing>, foot: Foot) {
  if drawing.step_width(premises, foot) <= @settings.width { return }
  branches = List
    .filled_by(premises.size, index => index)
    .filter(index => step.premises[index] is :step(_))
    .sorted_by(index => -premises[index].width())

  // The bare step has the tags that it would really get. With longer ones it could seem too wide
  // when it isn't, and be left past the width.
  var bare = List<Drawing>()
  for index, premise in step.premises {
    bare.push(match branches.find(index) {
      some(earlier) => @stand_in(premise, @cuts.size + earlier + 1)
      none => premises[index]
    })
  }

  own_tag = @tag(@cuts.size + branches.size + 1)
  bare_foot = Foot { ..foot, room_after: min(foot.room_after, width_of(own_tag)) }

  goal = max(@settings.width, drawing.step_width(bare, bare_foot))
  for index in branches {
    if drawing.step_width(premises, foot) <= goal { return }
    @cuts.push((step.span, index))
    var branch = replace(edit premises[index], @stand_in(step.premises[index], @cuts.size))
    branch.add_to_conclusion(@tag(@cuts.size))
    @pieces.push(branch.text())
  }
}

fn Drafter.stand_in(self, branch: Proof, nth: Int) -> Drawing {
  drawing.leaf(branch.formula().show(@settings.style) + @tag(nth))
}

// The tag of this proof's nth cut, counting from 1, with the space before it.
fn Drafter.tag(self, nth: Int) -> Text {
  var tag = " @"
  for digit in "{@settings.tags_before + nth}".bytes { tag.push(@settings.digits[digit - '0']) }
  tag
}

fn step_count(tree: Proof) -> Int {
  if tree is :step(step) { 1 + step.premises.sum(premise => step_count(premise)) } else { 0 }
}

fn edge_of(step: Step, marks: Marks) -> Text {
  var edge = copy step.rule_name
  if not step.labels.is_empty() { edge.add("^{step.labels.join(",")}") }
  if marks.get(step.span) is some(number) { edge.add(" {page.mark(number)}") }
  edge
}
