import ./rules { read_rules }

// `same` is sound, and `any` lets any formula follow from any other.
const student_rules = "A\n--- same\nA\n\nA\n--- any\nB"

// Types a lemma that goes from A to A by these steps.
fn lemma(name: Str, steps: [Str]) -> Text {
  "Lemma {name}: A |- A\nA\n{steps.map(step => "--- {step}\nA\n").join("")}"
}

fn excerpt_of(typed: [Text], name: Str) -> Report? {
  for_lemma(report.check_all(typed.join("\n"), read_rules(student_rules), 80), name)
}

// Gives the numbers of the proofs that are shown for the lemma `goal`.
fn numbers_shown(typed: [Text]) -> List<Int> {
  shown = excerpt_of(typed, "goal") else panic("it has that lemma")
  shown.text().lines().filter_map(line => line.strip_prefix("# Proof ")?.cut(',').0.to_int())
}

test "a lemma comes with those that it uses, directly or not, and with none that use it" {
  expect numbers_shown([
    lemma("base", ["same"]),
    lemma("aside", ["base"]),
    lemma("middle", ["base"]),
    lemma("goal", ["middle", "middle"]),
    lemma("later", ["goal"]),
  ]) == [1, 3, 4]
}

test "each lemma of the name brings those that it uses, even if it isn't proved" {
  expect numbers_shown([
    lemma("a", ["same"]),
    lemma("goal", ["a", "guess"]),
    lemma("b", ["same"]),
    lemma("c", ["same"]),
    lemma("goal", ["b"]),
  ]) == [1, 2, 3, 5]
}

test "of the lemmas that allow a step, only the one that it follows is shown" {
  expect numbers_shown([lemma("x", ["same"]), lemma("x", ["same"]), lemma("goal", ["x"])]) == [1, 3]
  expect numbers_shown([lemma("x", ["any"]), lemma("x", ["same"]), lemma("goal", ["x"])]) == [2, 3]
  expect numbers_shown([lemma("x", ["any"]), lemma("x", ["any"]), lemma("goal", ["x"])]) == [1, 3]
}

test "a lemma that shares a rule's name is shown only if it spares the step a warning" {
  expect numbers_shown([lemma("same", ["same"]), lemma("goal", ["same"])]) == [2]
  expect numbers_shown([lemma("any", ["any"]), lemma("goal", ["any"])]) == [2]
  expect numbers_shown([lemma("any", ["same"]), lemma("goal", ["any"])]) == [1, 2]
}

test "a faulty step brings every earlier lemma of its name, proved or not, and no later one" {
  expect numbers_shown([lemma("x", ["guess"]), lemma("goal", ["x"]), lemma("x", ["same"])])
    == [1, 2]
  expect numbers_shown([lemma("x", ["same"]), lemma("goal", ["x^1"])]) == [1, 2]
  expect numbers_shown([lemma("same", ["any"]), lemma("same", ["any"]), lemma("goal", ["same^1"])])
    == [1, 2, 3]
}

test "those bring others in turn, and a faulty step that isn't shown brings none" {
  expect numbers_shown([
    lemma("a", ["same"]),
    lemma("b", ["guess"]),
    lemma("c", ["same"]),
    lemma("x", ["a", "b"]),
    lemma("b", ["same"]),
    lemma("aside", ["c^1"]),
    lemma("goal", ["x", "x"]),
  ]) == [1, 2, 4, 7]
}

test "only the lemmas of the name count toward the verdict, and all of them do" {
  (first, other, last) = (each("same", "guess"), each("same", "guess"), each("same", "guess"))
  typed = [lemma("goal", [first]), lemma("other", [other]), lemma("goal", [last])]
  expect excerpt_of(typed, "goal")?.has_unproved == (first == "guess" or last == "guess")
}

test "a name matches letter for letter, however its accents are typed" {
  typed = [lemma(each("r\u{e9}it", "re\u{301}it"), ["same"])]
  expect excerpt_of(typed, each("r\u{e9}it", "re\u{301}it")) is not none
  expect excerpt_of(typed, each("reit", "R\u{e9}it", "r\u{e9}", "same", "")) is none
}
