import ./helpers { classical }
import ./proofs
import ./rules { read_rules }

// Gives the lines of the faulty bars, and each open assumption with its line.
fn checked(lines: [Str], rules: Str = classical) -> Text {
  [tree] = proofs.read_proofs(lines.join("\n")) else panic("it's one proof")
  verdict = check(tree, read_rules(rules))
  faults = verdict.faults.map(fault => "{fault.span.line}").join(" ")
  open = verdict.open.map(each => "{each.formula.show(:ascii)}:{each.span.line}").join(" ")
  "faulty({faults}) open({open})"
}

test "a step closes each assumption above it that has its label, and no other" {
  expect checked([
    "[P]^1  [P]^1      P    [P]^2",
    "------------ &I   ---------- &I",
    "   P & P             P & P",
    "   ----------------------- &I",
    "       P & P & (P & P)",
    "     -------------------- ->I^1",
    "     P -> P & P & (P & P)",
  ]) == "faulty() open(P:1 P:1)"
}

test "a step can't close an assumption on another branch" {
  expect checked([
    "  Q",
    "------ ->I^1",
    "P -> Q        [P]^1",
    "------------------- ->E",
    "        Q",
  ]) == "faulty(2) open(Q:1 P:3)"

  // Here the step is right, as it closes the assumption on its own branch.
  expect checked([
    "[P]^1",
    "------ ->I^1",
    "P -> P        [P]^1",
    "------------------- ->E",
    "        P",
  ]) == "faulty() open(P:3)"
}

test "an assumption is closed once, by the nearest step that has its label" {
  expect checked([
    "   [P]^1",
    "   ------ ->I^1",
    "   P -> P",
    "------------- ->I^1",
    "P -> (P -> P)",
  ]) == "faulty(4) open()"
}

test "a step closes assumptions in a branch that's continued elsewhere" {
  expect checked([
    " P | Q @a",
    "---------- ->I^1",
    "P -> P | Q",
    "",
    "[P]^1",
    "----- |I",
    "P | Q @a",
  ]) == "faulty() open()"
}

test "a faulty step closes nothing, and the steps below it are still checked" {
  expect checked([
    "[P]^1",
    "------ ->I^1",
    "Q -> P        Q",
    "--------------- ->E",
    "      P",
    "    ----- |I",
    "    Q | R",
  ]) == "faulty(2 6) open(P:1 Q:3)"
}

test "a placeholder that's only in closed assumptions stands for one formula in all of them" {
  cases = [
    "[A]  [~A]", " :    :", " C    C", "-------- cases", " C", "", " A", "--- any", " B",
  ].join("\n")
  split = each("[~P]^1", "[~Q]^1")
  expect checked(
    ["[P]^1     {split}", "---- any  ---- any", " R         R", "------------ cases^1", "     R"],
    cases,
  ) == if split == "[~P]^1" { "faulty() open()" } else { "faulty(4) open(P:1 ~Q:1)" }
}

test "a proof relies on the rules of all its branches, but not on those of its faulty steps" {
  rules = read_rules(
    ["A      A      A  B    A", "--- a  --- b  ---- c  --- d", "B      B      C       B"].join("\n")
  )
  [tree] = proofs.read_proofs(
    [
      "P", "--- d", "Q @far", "",
      "Q @far   P",
      "--- b^1  --- a",
      "R        S",
      "---------- c",
      "T",
    ].join("\n")
  ) else panic("it's one proof")
  verdict = check(tree, rules)
  expect verdict.faults.size == 1
  expect verdict.relied_on(rules).sorted().map(index => rules[index].name) == ["a", "c", "d"]
}

test "a proof follows sound rules too, but relies only on the others" {
  rules = read_rules(["A      A      A", "--- a  --- a  --- b", "B      A      B"].join("\n"))
  [tree] = proofs.read_proofs("P\n--- a\nP\n--- b\nQ") else panic("it's one proof")
  verdict = check(tree, rules)
  expect verdict.followed.sorted() == [1, 2]
  expect verdict.relied_on(rules) == [2]
}

test "a rule that several branches follow is listed once" {
  [tree] = proofs.read_proofs(
    "P & Q     P & Q\n----- &E  ----- &E\nP         P\n----------- &I\nP & P"
  ) else panic("it's one proof")
  expect check(tree, read_rules(classical)).followed.size == 2
}
