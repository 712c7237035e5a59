import ./helpers { classical }
import ./notation { parse }
import ./page { Problem }

fn rules_in(lines: [Str]) -> List<Rule> { read_rules(lines.join("\n")) }

test "a premise has the assumptions that are over its dots" {
  expect rules_in([
    "       [A, ~B]",
    "          :",
    "A & ~B    C",
    "----------- &E",
    "     C",
  ])
    == [
      Rule {
        name: "&E",
        span: Span { line: 4, start: 1, end: 12 },
        premises: [
          Premise { pattern: parse("A & ~B"), closable: [] },
          Premise { pattern: parse("C"), closable: [parse("A"), parse("~B")] },
        ],
        conclusion: parse("C"),
        soundness: :sound,
      },
    ]
}

test "a rule with no premises is an axiom" {
  expect rules_in(["------ LEM", "A | ~A"]) == [
    Rule {
      name: "LEM",
      span: Span { line: 1, start: 1, end: 7 },
      premises: [],
      conclusion: parse("A | ~A"),
      soundness: :sound,
    },
  ]
}

test "the sample rules are read in order" {
  expect read_rules(classical).map(rule => rule.name).join(" ")
    == "&I &E &E |I |I |E ->I ->E ->E ~I ~E ~E EFQ RAA"
}

test "rules are in the order of their bars, however tall they are" {
  rules = rules_in([
    "                  [A]",
    "                   :",
    "        A          B",
    "--- c   ----- b  a ---",
    " A          A      A",
    "",
    "--- a",
    " A",
  ])
  expect rules.map(rule => "{rule.name} {rule.span.line}:{rule.span.start}")
    == ["c 4:1", "b 4:9", "a 4:20", "a 7:1"]
}

test "a mistake in a pattern is reported at its column" {
  expect rules_in([" ¬A ∧", "---- x", " A"]) fails Problem {
    line: 1,
    column: 6,
    message: "expected a formula",
  }

  expect rules_in(["[¬A, &]", " :", " B", "--- x", " A"]) fails Problem { line: 1, column: 6, .. }
}

test "a rule is one named step" {
  expect rules_in([" A", "---", " A"]) fails Problem { line: 2, .. }
  expect rules_in([" A", "--- x^1", " A"]) fails Problem { line: 2, .. }
  expect rules_in(["[A]", " :", " A"]) fails Problem { line: 2, .. }
  expect rules_in([" A", "--- x", " A", "--- y", " A"]) fails Problem {
    line: 2,
    message: "a rule has only one bar",
    ..,
  }
}

test "assumptions go in brackets, over dots" {
  expect rules_in(["[A]", "--- x", " A"]) fails Problem { line: 1, .. }
  expect rules_in([" A", " :", " B", "--- x", " A"]) fails Problem { line: 1, .. }
  expect rules_in([" :", " B", "--- x", " A"]) fails Problem { line: 1, .. }
  expect rules_in([" :", "[A]", " :", " B", "--- x", " A"]) fails Problem { line: 1, .. }
}

test "the rules have no headings" {
  expect rules_in(["Lemma x: A |- A", "", " A", "--- x", " A"]) fails Problem { line: 1, .. }
}
