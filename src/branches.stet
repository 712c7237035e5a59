// Joins branches that are continued elsewhere. A premise such as `P & Q @left` is replaced by the
// tree that ends with the same formula and tag.
import ./figure { Figure, Stack }
import ./notation { meaning, parse_statement }
import ./page { Item, Statement }

part claim_helpers/branches

// `used_on` is the line of the premise that took the branch.
data Branch { drawn: Figure, used_on: Int? = none }

pub spec fn is_tagged(statement: Statement) -> Bool { statement.text.has('@') }

// How often the item is a bar or an assumption of the figure. A tagged premise is neither, since it
// only stands for a branch.
pub spec fn uses_of(item: Item, drawn: Figure) -> Int {
  stack = drawn.above
    else return if is_tagged(drawn.statement) { 0 } else { drawn.statement.copies(item) }
  stack.bar.copies(item) + stack.premises.sum(premise => uses_of(item, premise))
}

// `whole` is `drawn`, with each tagged premise replaced by a figure that ends with the same tag and
// formula, and so on upward.
spec fn is_joined(whole: Figure, drawn: Figure, figures: [Figure]) -> Bool {
  joined = whole.above else return whole == drawn and not is_tagged(drawn.statement)
  any source in [drawn] + figures {
    continues(source, drawn, whole.statement)
      and source.above is some(stack)
      and joined.bar == stack.bar
      and joined.premises.size == stack.premises.size
      and every i, premise in joined.premises { is_joined(premise, stack.premises[i], figures) }
  }
}

// `source` is the figure that belongs in `drawn`'s place, where its last line reads `conclusion`.
spec fn continues(source: Figure, drawn: Figure, conclusion: Statement) -> Bool {
  if not is_tagged(drawn.statement) { return source == drawn and conclusion == drawn.statement }
  drawn.above is none
    and source.statement.text.cut('@').1 == drawn.statement.text.cut('@').1
    and is_untagged_copy(conclusion, source.statement)
    and stands_for(drawn.statement, conclusion)
}

spec fn stands_for(premise: Statement, conclusion: Statement) -> Bool {
  meaning(premise.text.cut('@').0.trim_end()) is some(formula)
    and meaning(conclusion.text) == formula
}

spec fn is_untagged_copy(plain: Statement, tagged: Statement) -> Bool {
  plain.span == tagged.span and plain.text == tagged.text.cut('@').0.trim_end()
}

// Returns the trees that have no tag at the bottom, with each of the others in its one place.
pub fn join(figures: [Figure]) -> List<Figure> {
  proved require every drawn in figures { drawn.above is not none }

  // No bar or assumption is dropped, and none is used twice.
  claim if succeeds {
    every item: Item {
      result.sum(tree => uses_of(item, tree)) == figures.sum(drawn => uses_of(item, drawn))
    }
  }

  // Each branch goes where its tag is.
  spec untagged = figures.filter(drawn => not is_tagged(drawn.statement))
  claim if succeeds {
    result.size == untagged.size
      and every i, tree in result { is_joined(tree, untagged[i], figures) }
  }

  var branches = Map<Text, Branch>(), trunks = List<Figure>()
  for done, drawn in figures {
    invariant trunks == figures[..done].filter(each => not is_tagged(each.statement))
    invariant are_plain_trees(branches) and come_from(branches, figures)
    invariant every item: Item {
      trunks.sum(trunk => uses_of(item, trunk)) + unused(item, branches)
        == figures[..done].sum(each => uses_of(item, each))
    }

    tag = tag_of(drawn.statement) else {
      trunks.push(drawn)
      continue
    }

    if branches.get(tag) is some(earlier) {
      fail drawn.statement.span.problem(
        "the branch @{tag} already ends on line {earlier.drawn.statement.span.line}"
      )
    }

    branches[tag] = Branch { drawn: Figure { ..drawn, statement: without_tag(drawn.statement) } }
  }

  joined = graft_each(trunks, edit branches)

  // This also finds branches that continue each other in a circle.
  for tag, branch in branches {
    if branch.used_on is none {
      fail branch.drawn.statement.span.problem(
        "the branch @{tag} doesn't lead down to any proof's conclusion"
      )
    }
  }

  joined
}

fn graft_each(row: [Figure], edit branches: Map<Text, Branch>) -> List<Figure> {
  proved require are_plain_trees(branches)
  claim if succeeds {
    are_drawn_alike(branches, old branches) and result.size == row.size
  }

  claim if succeeds {
    every item: Item {
      result.sum(tree => uses_of(item, tree)) + unused(item, branches)
        == row.sum(drawn => uses_of(item, drawn)) + unused(item, old branches)
    }
  }

  claim if succeeds {
    every figures: List<Figure> {
      if come_from(old branches, figures) {
        every i, tree in result { is_joined(tree, row[i], figures) }
      }
    }
  }

  var joined = List<Figure>()
  for done, drawn in row {
    invariant are_drawn_alike(branches, old branches) and joined.size == done
    invariant every item: Item {
      joined.sum(tree => uses_of(item, tree)) + unused(item, branches)
        == row[..done].sum(each => uses_of(item, each)) + unused(item, old branches)
    }

    joined.push(graft(drawn, edit branches))
  }

  joined
}

fn graft(drawn: Figure, edit branches: Map<Text, Branch>) -> Figure {
  proved require are_plain_trees(branches)
  claim if succeeds { are_drawn_alike(branches, old branches) }
  claim if succeeds {
    every item: Item {
      uses_of(item, result) + unused(item, branches)
        == uses_of(item, drawn) + unused(item, old branches)
    }
  }

  claim if succeeds {
    every figures: List<Figure> {
      if come_from(old branches, figures) { is_joined(result, drawn, figures) }
    }
  }

  if tag_of(drawn.statement) is some(tag) {
    if drawn.above is not none {
      fail drawn.statement.span.problem(
        "@{tag} says that this is proved elsewhere, but it has a bar over it"
      )
    }

    return graft(take_branch(drawn.statement, tag, edit branches), edit branches)
  }

  stack = drawn.above else return drawn
  premises = graft_each(stack.premises, edit branches)
  Figure { statement: drawn.statement, above: Frozen.of(Stack { bar: stack.bar, premises }) }
}

fn take_branch(premise: Statement, tag: Str, edit branches: Map<Text, Branch>) -> Figure {
  claim if succeeds { are_drawn_alike(branches, old branches) }
  claim if succeeds {
    (old branches).get(tag) is some(branch) and result == branch.drawn
  }

  claim if succeeds { stands_for(premise, result.statement) }
  claim if succeeds {
    every item: Item {
      uses_of(item, result) + unused(item, branches) == unused(item, old branches)
    }
  }

  edit branch = branches.get(tag) else fail premise.span.problem("no branch ends with @{tag}")
  if branch.used_on is some(line) {
    fail premise.span.problem(
      "the branch @{tag} is already a premise on line {line}, and can only belong to one bar"
    )
  }

  conclusion = branch.drawn.statement
  if parse_statement(without_tag(premise)) != parse_statement(conclusion) {
    fail premise.span.problem(
      "the branch @{tag} ends with {conclusion.text} on line {conclusion.span.line}, which is another formula"
    )
  }

  branch.used_on = premise.span.line
  branch.drawn
}

fn tag_of(statement: Statement) -> Text? {
  claim if succeeds { (result is not none) == is_tagged(statement) }
  claim if succeeds and result is some(tag) { statement.text.cut('@').1 == tag.bytes }

  (before, after) = statement.text.cut('@')
  tag = try after
  if not notation.is_label(tag) {
    fail statement.problem_at(
      before.size,
      "expected letters or digits after the @, as in P & Q @left",
    )
  }

  tag
}

fn without_tag(statement: Statement) -> Statement {
  claim is_untagged_copy(result, statement) and not is_tagged(result)

  Statement { ..statement, text: statement.text.cut('@').0.trim_end() }
}
