// Joins branches that are continued elsewhere. A premise such as `P & Q @left` is replaced by the
// tree that ends with the same formula and tag.
import ./figure { Figure, Stack }
import ./formula { Formula }
import ./notation
import ./page { Statement }

// `used_on` is the line of the premise that took the branch.
data Branch { drawn: Figure, used_on: Int? = none }

// Returns the trees that have no tag at the bottom, with each of the others in its one place.
pub fn join(figures: [Figure]) -> List<Figure> {
  var branches = Map<Text, Branch>(), trunks = List<Figure>()
  for drawn in figures {
    tag = tag_of(drawn.statement) else {
      trunks.push(drawn)
      continue
    }

    if branches.get(tag) is some(earlier) {
      fail drawn.statement.span.problem(
        "the branch @{tag} already ends on line {earlier.drawn.statement.span.line}"
      )
    }

    branches[tag] = Branch { drawn: Figure { ..drawn, statement: without_tag(drawn.statement) } }
  }

  joined = trunks.map(trunk => graft(trunk, edit branches))

  // This also finds branches that continue each other in a circle.
  for tag, branch in branches {
    if branch.used_on is none {
      fail branch.drawn.statement.span.problem(
        "the branch @{tag} doesn't lead down to any proof's conclusion"
      )
    }
  }

  joined
}

fn graft(drawn: Figure, edit branches: Map<Text, Branch>) -> Figure {
  if tag_of(drawn.statement) is some(tag) {
    if drawn.above is not none {
      fail drawn.statement.span.problem(
        "@{tag} says that this is proved elsewhere, but it has a bar over it"
      )
    }

    return graft(take_branch(drawn.statement, tag, edit branches), edit branches)
  }

  stack = drawn.above else return drawn
  premises = stack.premises.map(premise => graft(premise, edit branches))
  Figure { statement: drawn.statement, above: Frozen.of(Stack { bar: stack.bar, premises }) }
}

fn take_branch(premise: Statement, tag: Str, edit branches: Map<Text, Branch>) -> Figure {
  edit branch = branches.get(tag) else fail premise.span.problem("no branch ends with @{tag}")
  if branch.used_on is some(line) {
    fail premise.span.problem(
      "the branch @{tag} is already a premise on line {line}, and can only belong to one bar"
    )
  }

  conclusion = branch.drawn.statement
  if formula_of(without_tag(premise)) != formula_of(conclusion) {
    fail premise.span.problem(
      "the branch @{tag} ends with {conclusion.text} on line {conclusion.span.line}, which is another formula"
    )
  }

  branch.used_on = premise.span.line
  branch.drawn
}

fn tag_of(statement: Statement) -> Text? {
  (before, after) = statement.text.cut('@')
  tag = try after
  if not notation.is_label(tag) {
    fail statement.problem_at(
      before.size,
      "expected letters or digits after the @, as in P & Q @left",
    )
  }

  tag
}

fn without_tag(statement: Statement) -> Statement {
  Statement { ..statement, text: statement.text.cut('@').0.trim_end() }
}

fn formula_of(statement: Statement) -> Formula {
  notation.parse_within(statement, 0, statement.text.size)
}
