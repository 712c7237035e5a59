// Follows a bar from the page, through its figure and the joined tree, to its step.
part of proofs

proof fn bars_become_steps(rows: [page.Row], figures: [Figure], joined: [Figure], trees: [Proof]) {
  require every item: page.Item { figure.in_figures(item, figures) == page.in_rows(item, rows) }
  require every item: page.Item {
    joined.sum(drawn => branches.uses_of(item, drawn))
      == figures.sum(drawn => branches.uses_of(item, drawn))
  }

  require trees.size == joined.size and every i, tree in trees { tree.is_read_from(joined[i]) }
  claim every row in rows {
    every bar in row.bars {
      any tree in trees { tree.has_step_at(bar.span) }
    }
  } by {
    item = page.Item.bar(bar)
    prove every drawn in figures { branches.uses_of(item, drawn) == drawn.copies(item) } by {
      every_bar_is_used(bar, drawn)
    }

    prove every i, drawn in joined {
      if branches.uses_of(item, drawn) > 0 { trees[i].has_step_at(bar.span) }
    } by {
      used_bar_is_a_step(bar, drawn, trees[i])
    }
  }
}

proof fn every_bar_is_used(bar: Bar, drawn: Figure) {
  claim branches.uses_of(:bar(bar), drawn) == drawn.copies(:bar(bar))

  if drawn.above is some(stack) {
    prove every premise in stack.premises {
      branches.uses_of(:bar(bar), premise) == premise.copies(:bar(bar))
    } by {
      every_bar_is_used(bar, premise)
    }
  }
}

proof fn used_bar_is_a_step(bar: Bar, drawn: Figure, tree: Proof) {
  require tree.is_read_from(drawn)
  claim branches.uses_of(:bar(bar), drawn) == 0 or tree.has_step_at(bar.span)

  if drawn.above is some(stack) and tree is :step(step) {
    prove every i, premise in stack.premises {
      branches.uses_of(:bar(bar), premise) == 0 or step.premises[i].has_step_at(bar.span)
    } by {
      used_bar_is_a_step(bar, premise, step.premises[i])
    }
  }
}
