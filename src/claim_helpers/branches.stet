// What the proof of `join` keeps track of, as branches are taken.
part of branches

spec fn unused(item: Item, branches: Map<Text, Branch>) -> Int {
  branches.values()
    .sum(branch => if branch.used_on is none { uses_of(item, branch.drawn) } else { 0 })
}

spec fn are_plain_trees(branches: Map<Text, Branch>) -> Bool {
  every _, branch in branches {
    branch.drawn.above is not none and not is_tagged(branch.drawn.statement)
  }
}

spec fn come_from(branches: Map<Text, Branch>, figures: [Figure]) -> Bool {
  every tag, branch in branches {
    any drawn in figures {
      drawn.statement.text.cut('@').1 == tag.bytes
        and is_untagged_copy(branch.drawn.statement, drawn.statement)
        and branch.drawn.above == drawn.above
    }
  }
}

spec fn are_drawn_alike(now: Map<Text, Branch>, earlier: Map<Text, Branch>) -> Bool {
  every tag, branch in now { earlier.get(tag) is some(was) and was.drawn == branch.drawn }
}
