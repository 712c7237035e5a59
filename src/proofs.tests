import ./helpers { outline }
import ./page { Problem }

fn outlines(lines: [Str]) -> List<Text> { read_proofs(lines.join("\n")).map(tree => outline(tree)) }

test "a proof has steps, labels and assumptions" {
  expect outlines([
    "         [P]^a   [Q]^2",
    "         -----f  -----g",
    "P or Q     R       R",
    "-------------------- or elim ^a, 2,a",
    "         R",
  ]) == ["or elim^a^2(P | Q, f([P]^a) R, g([Q]^2) R) R"]
}

test "a bar needs a name, and a label after any ^" {
  expect outlines([
    " P",
    each("---", "--- ^1", "--- x^", "--- x^1,", "--- x^1 2", " :"),
    " P",
  ]) fails Problem { line: 2, .. }
}

test "brackets need a label, and go only at the top" {
  expect outlines([each("[P]", "[P]1", "[P]^", "[P]^1,2", "[P"), "--- x", " P"]) fails Problem {
    line: 1,
    column: 3,
    message: "expected ] and a label, as in [P]^1",
  }

  expect outlines([" P", "--- x", "[P]^1"]) fails Problem { line: 3, .. }
}

test "a mistake in a formula is reported at its column" {
  expect outlines([" [¬P ∧]^1", "--- x", " P"]) fails Problem { line: 1, column: 7, .. }
  expect outlines([" P Q", "--- x", " P"]) fails Problem { line: 1, column: 4, .. }
}
