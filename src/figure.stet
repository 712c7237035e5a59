// Recovers trees from where statements and bars stand on the page. Rules and proofs are both read
// this way.
import ./page { Bar, Problem, Row, Span, Statement }

// A statement, with all that's stacked on top of it.
pub data Figure { statement: Statement, above: Frozen<Stack>? }

// A bar, with the figures that stand on it from left to right.
pub data Stack { bar: Bar, premises: List<Figure> }

// Returns the trees in the order of their last lines. Several can stand side by side, but only if
// they end together above a blank line. Otherwise a premise that had missed its bar would pass for
// the conclusion of another tree.
pub fn read_figures(text: Str) -> List<Figure> {
  var trees = List<Figure>(), figures = List<Figure>(), stacks = List<Stack>()
  for row in page.read_rows(text) + [Row {}] {
    next_figures = conclude(stacks, row.statements)
    if row.is_blank() {
      if figures.first_where(figure => figure.above is none) is some(stray) {
        fail stray.statement.span.problem("this statement has no bar above or below it")
      }

      trees.extend(figures)
      stacks = []
    } else {
      stacks = stand_on(figures, row.bars)
    }

    figures = next_figures
  }

  trees
}

pub spec fn shares_a_column(a: Span, b: Span) -> Bool { max(a.start, b.start) < min(a.end, b.end) }

fn overlaps(a: Span, b: Span) -> Bool { max(a.start, b.start) < min(a.end, b.end) }

// Puts each figure of one line on its bar in the next.
fn stand_on(figures: [Figure], bars: [Bar]) -> List<Stack> {
  // The line is accepted exactly when each premise is over one bar.
  claim succeeds == every figure in figures {
    bars.count(bar => shares_a_column(figure.statement.span, bar.span)) == 1
  }

  // Each bar gets all the premises that are over it, in order, and no others.
  claim if succeeds {
    result.size == bars.size and every i, stack in result {
      stack.bar == bars[i]
        and stack.premises
          == figures.filter(figure => shares_a_column(figure.statement.span, bars[i].span))
    }
  }

  for figure in figures {
    span = figure.statement.span
    count = bars.count(bar => overlaps(span, bar.span))
    if count == 0 {
      fail span.problem(
        "this statement has no bar under it (if it ends a tree, leave the next line blank)"
      )
    }

    if count > 1 {
      fail span.problem("this premise is over {count} bars, and can only belong to one")
    }
  }

  bars.map(bar => Stack {
    bar,
    premises: figures.filter(figure => overlaps(figure.statement.span, bar.span)),
  })
}

// Puts each stack of one line on its conclusion in the next.
fn conclude(stacks: [Stack], statements: [Statement]) -> List<Figure> {
  // The line is accepted exactly when each bar has one conclusion, and no two bars share one.
  claim succeeds
    == ((every stack in stacks {
      statements.count(statement => shares_a_column(statement.span, stack.bar.span)) == 1
    })
      and every statement in statements {
        stacks.count(stack => shares_a_column(statement.span, stack.bar.span)) <= 1
      })

  // Each statement gets the bar that's over it, if there is one.
  claim if succeeds {
    result.size == statements.size and every i, figure in result {
      figure.statement == statements[i] and match figure.above {
        some(stack) =>
          stacks.has(stack.value) and shares_a_column(statements[i].span, stack.bar.span)
        none => every stack in stacks { not shares_a_column(statements[i].span, stack.bar.span) }
      }
    }
  }

  for stack in stacks {
    span = stack.bar.span
    count = statements.count(statement => overlaps(statement.span, span))
    if count == 0 { fail span.problem("this bar has no conclusion under it") }
    if count > 1 {
      fail span.problem("this bar has {count} conclusions under it (two spaces end a statement)")
    }
  }

  for statement in statements {
    count = stacks.count(stack => overlaps(statement.span, stack.bar.span))
    if count > 1 {
      fail statement.span.problem(
        "this conclusion is under {count} bars, and can only belong to one"
      )
    }
  }

  statements.map(statement => Figure {
    statement,
    above: stacks
      .first_where(stack => overlaps(statement.span, stack.bar.span))
      .map(stack => Frozen.of(stack)),
  })
}
