// Redraws a proof compactly, with a mark on each faulty step. Branches that don't fit in the width
// are drawn on their own, above the tree that they belong to.
import ./drawing { Drawing, Foot }
import ./formula { Style }
import ./page { Span, width_of }
import ./proofs { Proof, Step }

// One pen draws all the proofs of a file, so that no two branches get the same tag.
//
// A proof has a usual draft, which is cut to the width, and a narrow one, which is cut to a width
// of 1. A tag's length can change a draft, so each kind counts its tags as if the whole file were
// drawn that way. `tags_used` counts the numbers that were really given out.
//
// Most files need no narrow draft, so a proof that fits waits in `uncounted` until one doesn't.
pub type Pen {
  style: Style,
  width: Int,
  tags_used: Int = 0,
  usual_tags: Int = 0,
  narrow_tags: Int = 0,
  uncounted: List<(Proof, Marks)> = [],
}

// What a tag's number is written with. Each kind of draft has its own letters.
table Digits     | signs: Str {
  plain          | "0123456789"
  usual_letters  | "abcdefghij"
  narrow_letters | "ABCDEFGHIJ"
}

// One way to draw a proof, whose tags come after `tags_before`. `cuts` has the bar and the index of
// each premise whose branch is drawn on its own.
type Draft {
  style: Style,
  width: Int,
  tags_before: Int,
  digits: Digits,
  pieces: List<Text> = [],
  cuts: List<(Span, Int)> = [],
}

// The number of each faulty step, by its bar.
pub type Marks = Map<Span, Int>

pub fn Pen.new(style: Style, width: Int) -> Pen { Pen { style, width } }

// Gives the usual draft, unless only the narrow one fits.
pub fn Pen.redraw(edit self, tree: Proof, marks: Marks) -> Text {
  usual = @draft(tree, marks, @width, @usual_tags)
  @usual_tags = usual.tags_used()
  if usual.fits(@width) {
    @uncounted.push((tree, marks))
    return @renumber(tree, marks, usual, :usual_letters)
  }

  narrow = @narrow_draft(tree, marks)
  if narrow.fits(@width) { return @renumber(tree, marks, narrow, :narrow_letters) }
  @renumber(tree, marks, usual, :usual_letters)
}

fn Pen.narrow_draft(edit self, tree: Proof, marks: Marks) -> Draft {
  for (earlier, its_marks) in replace(edit @uncounted, []) {
    @narrow_tags = @draft(earlier, its_marks, 1, @narrow_tags).tags_used()
  }

  narrow = @draft(tree, marks, 1, @narrow_tags)
  @narrow_tags = narrow.tags_used()
  narrow
}

// Gives a draft's tags the next numbers. If their lengths would spoil one that fits, it keeps its
// own instead, in letters so that they can't clash.
fn Pen.renumber(edit self, tree: Proof, marks: Marks, chosen: Draft, letters: Digits) -> Text {
  if chosen.tags_before == @tags_used {
    @tags_used = chosen.tags_used()
    return chosen.text()
  }

  numbered = @draft(tree, marks, chosen.width, @tags_used)

  // A usual draft has to keep its shape too, but a narrow one only has to fit.
  is_spoiled =
    not numbered.fits(@width) or (chosen.width == @width and numbered.cuts != chosen.cuts)
  if is_spoiled and chosen.fits(@width) {
    return @draft(tree, marks, chosen.width, chosen.tags_before, letters).text()
  }

  @tags_used = numbered.tags_used()
  numbered.text()
}

fn Pen.draft(
  self,
  tree: Proof,
  marks: Marks,
  width: Int,
  tags_before: Int,
  digits: Digits = :plain,
) -> Draft {
  var draft = Draft { style: @style, width, tags_before, digits }

  // Any branch may turn out to need a tag, so each leaves room for the longest that it could get.
  tag_room = width_of(draft.tag(tags_before + step_count(tree)))
  trunk = draft.draw(tree, marks, tag_room, is_trunk: true)
  draft.pieces.push(trunk.text())
  draft
}

fn Draft.text(self) -> Text { @pieces.join("\n") }

fn Draft.fits(self, width: Int) -> Bool {
  @pieces.all(piece => piece.lines().all(line => width_of(line) <= width))
}

fn Draft.tags_used(self) -> Int { @tags_before + @cuts.size }

fn Draft.draw(
  edit self,
  tree: Proof,
  marks: Marks,
  tag_room: Int,
  is_trunk: Bool = false,
) -> Drawing {
  step = match tree {
    :assumption(assumption) => return drawing.leaf(assumption.show(@style))
    :step(step) => step
  }

  var premises = step.premises.map(premise => @draw(premise, marks, tag_room))
  foot = Foot {
    dash: @style.dash,
    edge: edge_of(step, marks),
    conclusion: step.conclusion.show(@style),
    room_after: if is_trunk { 0 } else { tag_room },
  }

  @cut_to_fit(step, edit premises, foot)
  drawing.step(premises, foot)
}

// Moves the widest branches elsewhere, until the step fits or is as narrow as a bare step would be.
fn Draft.cut_to_fit(edit self, step: Step, edit premises: List<Drawing>, foot: Foot) {
  if drawing.step_width(premises, foot) <= @width { return }
  branches = List
    .filled_by(premises.size, index => index)
    .filter(index => step.premises[index] is :step(_))
    .sorted_by(index => -premises[index].width())

  // The bare step has the tags that it would really get. With longer ones it could seem too wide
  // when it isn't, and be left past the width.
  var bare = List<Drawing>()
  for index, premise in step.premises {
    bare.push(match branches.find(index) {
      some(earlier) => @stand_in(premise, @tags_used() + earlier + 1)
      none => premises[index]
    })
  }

  own_tag = @tag(@tags_used() + branches.size + 1)
  bare_foot = Foot { ..foot, room_after: min(foot.room_after, width_of(own_tag)) }

  goal = max(@width, drawing.step_width(bare, bare_foot))
  for index in branches {
    if drawing.step_width(premises, foot) <= goal { return }
    @cuts.push((step.span, index))
    var branch = replace(edit premises[index], @stand_in(step.premises[index], @tags_used()))
    branch.add_to_conclusion(@tag(@tags_used()))
    @pieces.push(branch.text())
  }
}

fn Draft.stand_in(self, branch: Proof, number: Int) -> Drawing {
  drawing.leaf(branch.formula().show(@style) + @tag(number))
}

fn Draft.tag(self, number: Int) -> Text {
  var tag = " @"
  for digit in "{number}".bytes { tag.push(@digits.signs[digit - '0']) }
  tag
}

fn step_count(tree: Proof) -> Int {
  if tree is :step(step) { 1 + step.premises.sum(premise => step_count(premise)) } else { 0 }
}

fn edge_of(step: Step, marks: Marks) -> Text {
  var edge = copy step.rule
  if not step.labels.is_empty() { edge.add("^{step.labels.join(",")}") }
  if marks.get(step.span) is some(number) { edge.add(" {page.mark(number)}") }
  edge
}
