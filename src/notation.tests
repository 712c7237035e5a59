import server/scenarios { run_command }
import ./formula { Connective, Style }
import ./main { right_proof, with_tool }

fn reprinted(text: Str) -> Text { parse(text).show(:ascii) }

test "connectives bind and group as in the textbooks" {
  expect reprinted("~P & Q | R -> S") == "(~P & Q) | R -> S"
  expect reprinted("P | Q & R") == "P | (Q & R)"
  expect reprinted("P -> Q -> R") == "P -> (Q -> R)"
  expect reprinted("(P -> Q) -> R") == "(P -> Q) -> R"
  expect reprinted("(P & Q) & R") == "P & Q & R"
  expect reprinted("P & (Q & R)") == "P & (Q & R)"
  expect reprinted("~~((P)|Q)") == "~~(P | Q)"
}

test "each sign has several spellings" {
  text = each("not P and Q implies R or false", "¬P∧Q→R∨⊥", `!P /\ Q => R \/ _|_`, "~P&Q ⊃ R|_|_")
  expect reprinted(text) == "~P & Q -> R | _|_"
  expect parse(text).show(:unicode) == "¬P ∧ Q → R ∨ ⊥"
}

test "a letter can be any word but a sign's" {
  name = each("φ₁", "q_2'", "nothing", "android", "order", "falsehood")
  expect parse(name) == :letter(name)
}

test "a letter that has no width is refused" {
  expect parse("(\u{1161})") fails BadFormula {
    offset: 1,
    message: "expected a letter that takes up a column",
  }

  expect parse("\u{1100}\u{1161}") == :letter("\u{1100}\u{1161}")
}

test "a mistake is reported where it is" {
  expect parse("") fails BadFormula { offset: 0, message: "expected a formula" }
  expect parse("P & or") fails BadFormula { offset: 4, message: "expected a formula" }
  expect parse("(P & Q") fails BadFormula { offset: 6, message: "expected a connective or )" }
  expect parse("P Q") fails BadFormula { offset: 2, .. }
  expect parse("P <-> Q") fails BadFormula { offset: 2, .. }
}

type Build = letter(Bool) | falsum | negate | join(Connective)

test "a printed formula reads back the same" (builds: List<Build>, style: Style) {
  var stack = List<Formula>()
  for build in builds {
    match build {
      :letter(is_p) => stack.push(:letter(if is_p { "P" } else { "φ'" }))
      :falsum => stack.push(:falsum)
      :negate => stack.push(negation(stack.pop() else :falsum))
      :join(connective) => {
        right = stack.pop() else :letter("R")
        stack.push(binary(connective, stack.pop() else :letter("Q"), right))
      }
    }
  }

  for formula in stack { expect parse(formula.show(style)) == formula }
}

test "the output has the signs of print if the proofs do" with scenarios {
  with_tool(() => {
    expect run_command("rules", input: right_proof.replace("P &", "P ∧")).stdout
      .ends_with("P ∧ Q ⊢ Q\n")
    expect run_command("rules", input: "{right_proof}# ∧").stdout.ends_with("P & Q |- Q\n")
  })
}

test "a ⊢ turns on the signs of print only in a heading" with scenarios {
  with_tool(() => {
    expect run_command("rules", input: "Lemma x: P & Q ⊢ Q\n{right_proof}").stdout
      .ends_with("P ∧ Q ⊢ Q\n")
    plain = each("Lemma x: P & Q |- Q  # ⊢\n{right_proof}", "P & Q\n--- ⊢\nQ")
    expect run_command("rules", input: plain).stdout.contains("\nP & Q\n-----")
  })
}
