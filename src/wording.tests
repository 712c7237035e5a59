import server/scenarios
import ./check
import ./helpers { classical, one_step, short_rules }
import ./main { expect_report }
import ./report { check_all }
import ./rules { read_rules }

fn described(premises: Str, edge: Str, conclusion: Str) -> List<Text> {
  [tree] = proofs.read_proofs(one_step(premises, edge, conclusion)) else panic("it's one step")
  verdict = check.check(tree, read_rules(classical))
  describe(verdict, Map(), :ascii)
    + [last_line(tree, verdict, goals.outcome(tree, none, verdict), :ascii)]
}

test "what's proved has each open formula once" {
  expect described("P  [P]^1", "&I", "P & P") == [
    "Open assumptions:",
    "  P at 1:1",
    "  [P]^1 at 1:4, which no step below it closes",
    "Proved: P |- P & P",
  ]
  expect described("[P]^1", "->I^1", "P -> P") == ["No assumptions are open.", "Proved: |- P -> P"]
}

test "a faulty step is set against each rule that has its name" {
  expect described("P & Q", "&E", "R") == [
    "(!1) The step at 2:1 is faulty.",
    "  &E goes from A & B to A, but A is already P, and the conclusion would make it R.",
    "  &E goes from A & B to B, but B is already Q, and the conclusion would make it R.",
    "Open assumptions:",
    "  P & Q at 1:1",
    "Not proved: 1 faulty step.",
  ]
}

test "each kind of fault has its reason" {
  expect described("P", "guess", "Q")[1] == "  No rule is named guess."
  expect described("P", "&I", "P & P")[1]
    == "  &I goes from A, B to A & B, but the step has 1 premise."
  expect described("P", "EFQ", "Q")[1]
    == "  EFQ goes from _|_ to A, but premise 1 doesn't have the form _|_."
  expect described("[_|_]^1", "RAA^1", "P")[1]
    == "  RAA goes from _|_ to A, but [_|_]^1 at 1:1 doesn't have the form ~A."
  expect described("[P]^1", "->I^1", "Q -> P")[1]
    == "  ->I goes from B to A -> B, but A is already Q, and [P]^1 at 1:1 would make it P."
  expect described("P  [Q]^1", "&I^1", "P & Q")[1]
    == "  &I goes from A, B to A & B, but it can't close [Q]^1 at 1:4, or anything else above premise 2."
  expect described("P", "->I^7", "Q -> P")[1]
    .starts_with("  No open assumption above it has the label 7,")
}

test "an idle label and an unknown rule are each marked, and an old mark is dropped"
    with scenarios {
  expect_report(
    rules: short_rules,
    typed: """
        Q
      ------ ->I^1
      P -> Q      [P]^1
      ----------------- ->E
              Q
             --- guess (!7)
              R
      """,
    exit_code: 1,
    printed: """
      # Proof 1, which ends on line 7

        Q
      ------ ->I^1 (!1)
      P -> Q              [P]^1
      ------------------------- ->E
                  Q
                 --- guess (!2)
                  R

      # (!1) The step at 2:1 is faulty.
      #   No open assumption above it has the label 1, and it can't close any on another branch.
      #   If it's meant to close nothing, leave the label off.
      # (!2) The step at 6:8 is faulty.
      #   No rule is named guess.
      # Open assumptions:
      #   Q at 1:3
      #   [P]^1 at 3:13, which no step below it closes
      # Not proved: 2 faulty steps.
      """,
  )
}

test "any fault's explanation ends with each lemma of its name that can't be used" {
  typed = [
    "Lemma x: A |- B",
    "A & A\n--- &E\nA",
    "Lemma x: A & B |- A",
    "A & B\n--- &E\nA",
    "Lemma x: P & Q |- P",
    "P & Q\n--- x^1\nP",
  ]
  expect check_all(typed.join("\n"), read_rules(classical), 80)
    .text()
    .contains(
      [
        "#   If it's meant to close nothing, leave the label off.",
        "#   Lemma x, on line 1, isn't proved before this proof.",
        "#   Lemma x, on line 9, isn't proved before this proof.",
        "# Open assumptions:",
      ].join("\n")
    )
}
