// Recovers trees from where statements and bars stand on the page. Rules and proofs are both read
// this way.
import ./page { Bar, FileKind, Item, Problem, Row, Span, Statement, in_rows, overlaps }

part claim_helpers/figure

// A statement, with all that's stacked on top of it.
pub data Figure { statement: Statement, above: Frozen<Stack>? }

// A bar, with the figures that stand on it from left to right.
pub data Stack { bar: Bar, premises: List<Figure> }

pub spec fn Figure.copies(self, item: Item) -> Int {
  stack = @above else return @statement.copies(item)
  @statement.copies(item)
    + stack.bar.copies(item)
    + stack.premises.sum(premise => premise.copies(item))
}

spec fn Stack.copies(self, item: Item) -> Int {
  @bar.copies(item) + @premises.sum(premise => premise.copies(item))
}

pub spec fn in_figures(item: Item, figures: [Figure]) -> Int {
  figures.sum(figure => figure.copies(item))
}

spec fn in_stacks(item: Item, stacks: [Stack]) -> Int { stacks.sum(stack => stack.copies(item)) }

// `upper` is on the line just above `lower`, and they share a column.
spec fn rests_on(upper: Span, lower: Span) -> Bool {
  upper.line + 1 == lower.line and shares_a_column(upper, lower)
}

// All the way up, each bar rests on its conclusion and each premise on its bar.
spec fn Figure.is_stacked(self) -> Bool {
  stack = @above else return true
  rests_on(stack.bar.span, @statement.span) and every premise in stack.premises {
    rests_on(premise.statement.span, stack.bar.span) and premise.is_stacked()
  }
}

// Returns the trees in the order of their last lines. Several can stand side by side, but only if
// they end together above a blank line. Otherwise a premise that had missed its bar would pass for
// the conclusion of another tree.
pub fn read_figures(text: Str, kind: FileKind) -> List<Figure> {
  // Each statement and bar is in the trees as many times as it's on the page.
  claim if succeeds {
    every item: Item {
      in_figures(item, result) == in_rows(item, page.read_rows(text, kind))
    }
  }

  claim if succeeds {
    every tree in result { tree.above is not none and tree.is_stacked() }
  }

  rows = page.read_rows(text, kind) + [Row {}]
  var trees = List<Figure>(), figures = List<Figure>(), stacks = List<Stack>()
  for done, row in rows {
    invariant if done > 0 and rows[done - 1].is_blank() { figures.is_empty() and stacks.is_empty() }
    invariant every tree in trees { tree.above is not none and tree.is_stacked() }
    invariant every figure in figures { figure.statement.span.line == done and figure.is_stacked() }
    invariant every stack in stacks {
      stack.bar.span.line == done and every premise in stack.premises {
        rests_on(premise.statement.span, stack.bar.span) and premise.is_stacked()
      }
    }

    invariant every item: Item {
      in_figures(item, trees) + in_figures(item, figures) + in_stacks(item, stacks)
        == in_rows(item, rows[..done])
    }

    next_figures = conclude(stacks, row.statements)
    if row.is_blank() {
      if figures.first_where(figure => figure.above is none) is some(stray) {
        fail stray.statement.span.problem("this statement has no bar above or below it")
      }

      trees.extend(figures)
      stacks = []
    } else {
      stacks = stand_on(figures, row.bars)
    }

    figures = next_figures
  }

  trees
}

pub spec fn shares_a_column(a: Span, b: Span) -> Bool { max(a.start, b.start) < min(a.end, b.end) }

// Puts each figure of one line on its bar in the next.
fn stand_on(figures: [Figure], bars: [Bar]) -> List<Stack> {
  // The line is accepted exactly when each premise is over one bar.
  claim succeeds == every figure in figures {
    bars.count(bar => shares_a_column(figure.statement.span, bar.span)) == 1
  }

  // Each bar gets all the premises that are over it, in order, and no others.
  claim if succeeds {
    result.size == bars.size and every i, stack in result {
      stack.bar == bars[i]
        and stack.premises
          == figures.filter(figure => shares_a_column(figure.statement.span, bars[i].span))
    }
  }

  claim if succeeds {
    every item: Item {
      in_stacks(item, result) == in_figures(item, figures) + bars.sum(bar => bar.copies(item))
    }
  } by {
    if succeeds { standing_keeps(figures, bars, result) }
  }

  for figure in figures {
    span = figure.statement.span
    count = bars.count(bar => overlaps(span, bar.span))
    if count == 0 {
      fail span.problem(
        "this statement has no bar under it (if it ends a tree, leave the next line blank)"
      )
    }

    if count > 1 {
      fail span.problem("this premise is over {count} bars, and can only belong to one")
    }
  }

  bars.map(bar => Stack {
    bar,
    premises: figures.filter(figure => overlaps(figure.statement.span, bar.span)),
  })
}

// Puts each stack of one line on its conclusion in the next.
fn conclude(stacks: [Stack], statements: [Statement]) -> List<Figure> {
  // The line is accepted exactly when each bar has one conclusion, and no two bars share one.
  claim succeeds
    == ((every stack in stacks {
      statements.count(statement => shares_a_column(statement.span, stack.bar.span)) == 1
    })
      and every statement in statements {
        stacks.count(stack => shares_a_column(statement.span, stack.bar.span)) <= 1
      })

  // Each statement gets the bar that's over it, if there is one.
  claim if succeeds {
    result.size == statements.size and every i, figure in result {
      figure.statement == statements[i] and match figure.above {
        some(stack) =>
          stacks.has(stack.value) and shares_a_column(statements[i].span, stack.bar.span)
        none => every stack in stacks { not shares_a_column(statements[i].span, stack.bar.span) }
      }
    }
  }

  claim if succeeds {
    every item: Item {
      in_figures(item, result)
        == in_stacks(item, stacks) + statements.sum(statement => statement.copies(item))
    }
  } by {
    if succeeds { concluding_keeps(stacks, statements, result) }
  }

  for stack in stacks {
    span = stack.bar.span
    count = statements.count(statement => overlaps(statement.span, span))
    if count == 0 { fail span.problem("this bar has no conclusion under it") }
    if count > 1 {
      fail span.problem("this bar has {count} conclusions under it (two spaces end a statement)")
    }
  }

  for statement in statements {
    count = stacks.count(stack => overlaps(statement.span, stack.bar.span))
    if count > 1 {
      fail statement.span.problem(
        "this conclusion is under {count} bars, and can only belong to one"
      )
    }
  }

  statements.map(statement => Figure {
    statement,
    above: stacks
      .first_where(stack => overlaps(statement.span, stack.bar.span))
      .map(stack => Frozen.of(stack)),
  })
}
