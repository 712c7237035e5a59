// Why no item is lost or repeated as one line is put on the next.
part of figure

proof fn standing_keeps(figures: [Figure], bars: [Bar], stacks: [Stack]) {
  require every figure in figures {
    bars.count(bar => shares_a_column(figure.statement.span, bar.span)) == 1
  }

  require stacks.size == bars.size and every i, stack in stacks {
    stack.bar == bars[i]
      and stack.premises
        == figures.filter(figure => shares_a_column(figure.statement.span, bars[i].span))
  }

  claim every item: Item {
    in_stacks(item, stacks) == in_figures(item, figures) + bars.sum(bar => bar.copies(item))
  } by {
    shared_out(
      figures,
      bars,
      (bar, figure) => shares_a_column(figure.statement.span, bar.span),
      figure => figure.copies(item),
      bar => figures
        .filter(figure => shares_a_column(figure.statement.span, bar.span))
        .sum(figure => figure.copies(item)),
    )
  }
}

proof fn concluding_keeps(stacks: [Stack], statements: [Statement], figures: [Figure]) {
  require every stack in stacks {
    statements.count(statement => shares_a_column(statement.span, stack.bar.span)) == 1
  }

  require every statement in statements {
    stacks.count(stack => shares_a_column(statement.span, stack.bar.span)) <= 1
  }

  require figures.size == statements.size and every i, figure in figures {
    figure.statement == statements[i] and match figure.above {
      some(stack) => stacks.has(stack.value) and shares_a_column(statements[i].span, stack.bar.span)
      none => every stack in stacks { not shares_a_column(statements[i].span, stack.bar.span) }
    }
  }

  claim every item: Item {
    in_figures(item, figures)
      == in_stacks(item, stacks) + statements.sum(statement => statement.copies(item))
  } by {
    prove every i, figure in figures {
      figure.copies(item) == statements[i].copies(item) + over(item, statements[i], stacks)
    } by {
      above = stacks.filter(stack => shares_a_column(statements[i].span, stack.bar.span))
      prove if figure.above is some(stack) {
        above.size == 1 and above[0] == stack.value
      } else {
        above.size == 0
      }
    }

    shared_out(
      stacks,
      statements,
      (statement, stack) => shares_a_column(statement.span, stack.bar.span),
      stack => stack.copies(item),
      statement => over(item, statement, stacks),
    )
  }
}

spec fn over(item: Item, statement: Statement, stacks: [Stack]) -> Int {
  in_stacks(item, stacks.filter(stack => shares_a_column(statement.span, stack.bar.span)))
}

// If each of `xs` has one holder, the holders' shares add up to the whole.
proof fn shared_out<X: Exact, H: Exact>(
  xs: [X],
  holders: [H],
  holds: fn(H, X) -> Bool,
  weight: fn(X) -> Int,
  share: fn(H) -> Int,
) {
  require every x in xs { holders.count(holder => holds(holder, x)) == 1 }
  require every holder in holders {
    share(holder) == xs.filter(x => holds(holder, x)).sum(weight)
  }

  claim holders.sum(share) == xs.sum(weight)

  sum_by_rows_or_columns(
    holders,
    xs,
    (holder, x) => if holds(holder, x) { weight(x) } else { 0 },
    share,
    weight,
  )
}
