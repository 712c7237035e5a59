import ./rules { read_rules }

const classical: Str = embed "../examples/classical.rules"

fn described(premises: Str, edge: Str, conclusion: Str) -> List<Text> {
  [tree] = proofs.read_proofs("{premises}\n{"-".repeat(40)} {edge}\n{conclusion}")
    else panic("it's one step")
  verdict = check.check(tree, read_rules(classical))
  describe(verdict, :ascii) + [outcome(tree, verdict, :ascii)]
}

test "what's proved has each open formula once" {
  expect described("P  [P]^1", "&I", "P & P") == [
    "Open assumptions:",
    "  P at 1:1",
    "  [P]^1 at 1:4, which no step below it closes",
    "Proved: P |- P & P",
  ]
  expect described("[P]^1", "->I^1", "P -> P") == ["No assumptions are open.", "Proved: |- P -> P"]
}

test "a faulty step is set against each rule that has its name" {
  expect described("P & Q", "&E", "R") == [
    "(!1) The step at 2:1 is faulty.",
    "  &E goes from A & B to A, but A is already P, and the conclusion would make it R.",
    "  &E goes from A & B to B, but B is already Q, and the conclusion would make it R.",
    "Open assumptions:",
    "  P & Q at 1:1",
    "Not proved: 1 faulty step.",
  ]
}

test "each kind of fault has its reason" {
  expect described("P", "guess", "Q")[1] == "  No rule is named guess."
  expect described("P", "&I", "P & P")[1]
    == "  &I goes from A, B to A & B, but the step has 1 premise."
  expect described("P", "EFQ", "Q")[1]
    == "  EFQ goes from _|_ to A, but premise 1 doesn't have the form _|_."
  expect described("[_|_]^1", "RAA^1", "P")[1]
    == "  RAA goes from _|_ to A, but [_|_]^1 at 1:1 doesn't have the form ~A."
  expect described("[P]^1", "->I^1", "Q -> P")[1]
    == "  ->I goes from B to A -> B, but A is already Q, and [P]^1 at 1:1 would make it P."
  expect described("P  [Q]^1", "&I^1", "P & Q")[1]
    == "  &I goes from A, B to A & B, but it can't close [Q]^1 at 1:4, or anything else above premise 2."
  expect described("P", "->I^7", "Q -> P")[1]
    .starts_with("  No open assumption above it has the label 7,")
}

test "each faulty step has the mark that its explanation has" {
  source =
    ["P       Q", "---a    ---b", "P       Q", "--------- &I", "P & Q", "---c", "R"].join("\n")
  expect check_all(source, read_rules(classical), 80).text.lines() == [
    "# Proof 1, which ends on line 7",
    "",
    " P            Q",
    "--- a (!1)   --- b (!2)",
    " P            Q",
    " -------------- &I",
    "     P & Q",
    "     ----- c (!3)",
    "       R",
    "",
    "# (!1) The step at 2:1 is faulty.",
    "#   No rule is named a.",
    "# (!2) The step at 2:9 is faulty.",
    "#   No rule is named b.",
    "# (!3) The step at 6:1 is faulty.",
    "#   No rule is named c.",
    "# Open assumptions:",
    "#   P at 1:1",
    "#   Q at 1:9",
    "# Not proved: 3 faulty steps.",
  ]
}
