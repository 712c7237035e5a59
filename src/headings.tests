import server/scenarios { run_command }
import ./helpers { classical }
import ./main { expect_report, refusal, right_proof, with_tool }
import ./page { Problem }

fn shown(text: Str, style: Style = :ascii) -> List<Text> {
  read_headings(text).map(heading => heading.show(style))
}

test "a heading is printed with the usual spaces and signs" {
  typed = each(
    "Lemma MT: A -> B, ~B |- ~A",
    "Lemma MT:A->B,~B|-~A",
    "  Lemma   MT  :  (A) => B  ,  not B  ⊢  ¬A  # modus tollens: --- ",
    "\u{feff}Lemma MT: A -> B, ~B |- ~A\r\n",
  )
  expect shown(typed) == ["Lemma MT: A -> B, ~B |- ~A"]
  expect shown(typed, :unicode) == ["Lemma MT: A → B, ¬B ⊢ ¬A"]
}

test "a heading can have no premises, or the same one twice" {
  expect shown("Lemma LEM: ⊢ A ∨ ¬A\nLemma x: _|_,_|_|-_|_")
    == ["Lemma LEM: |- A | ~A", "Lemma x: _|_, _|_ |- _|_"]
}

test "a name can have any sign but a space, a colon or a ^" {
  name = each("->I", "|-", "⊢", "2.1(a),b", "--", "Lemma", "雨@")
  expect read_headings("Lemma {name}: A |- A").map(heading => heading.name) == [name]
  expect shown("Lemma e\u{301}: e\u{301} |- A") == ["Lemma \u{e9}: \u{e9} |- A"]
}

test "a heading starts with the word Lemma, and has a colon and no bar" {
  line = each(
    "lemma x: A |- A",
    "Lemmas x: A |- A",
    "A  Lemma x: A |- A",
    "Lemma & A",
    "Lemma  # x: A |- A",
    "# Lemma x: A |- A",
    "Lemma 1: ---",
    "Lemma   ─── x:y",
  )
  expect read_headings(line).is_empty()
}

fn problem_in(text: Str) -> Problem? {
  _ = read_headings(text) catch problem { return problem }
  none
}

test "a malformed heading is refused where it goes wrong" {
  name = "expected a name with no space or ^, and then a colon"
  (line, column, message) = each(
    ("Lemma: A |- A", 6, name),
    ("Lemma  : A |- A", 8, name),
    ("Lemma my own: A |- A", 7, name),
    (" Lemma x^1: A |- A", 8, name),
    ("Lemma x: A -> A", 9, "expected |- or ⊢ before the conclusion"),
    ("Lemma x:: A |- A", 9, "expected a formula"),
    ("Lemma x: , |- A", 10, "expected a formula"),
    ("Lemma x: ¬A, |- A", 14, "expected a formula"),
    ("Lemma x: [A]^1 |- A", 10, "expected a formula"),
    ("Lemma x: A ⊢", 13, "expected a formula"),
    ("Lemma x: A  B |- A", 13, "expected a connective, or a comma before the next premise"),
    ("Lemma x: |- A, B", 14, "expected a connective, or nothing more"),
    ("Lemma x: A |- A ⊢ A", 17, "expected a connective, or nothing more"),
    ("Lemma\tx: A |- A", 6, "a tab makes the columns unclear, so use plain spaces"),
    ("Lemma x\u{200b}: A |- A", 8, "there's an invisible character here, U+200B, so delete it"),
  )
  expect problem_in("\n{line}")
    == Problem { line: 2, column, message: "in this lemma's heading, {message}" }
}

// Gives the name of each proof's lemma, or - if it has none.
fn assigned(lines: [Str]) -> Text {
  text = lines.join("\n")
  assign(read_headings(text), proofs.read_proofs(text)).map(goal => goal?.name else "-").join(" ")
}

const step = "P\n--- x\nP"

test "a heading belongs to the first proof that ends below it, and ends a tree as a blank line does" {
  expect assigned([step, "Lemma a: |- A", step, "", step, "Lemma b: |- A", "", step]) == "- a - b"
  expect assigned(["Lemma a: |- A", "--- x  --- x", "P      P"]) == "a -"
  expect assigned(["P", "--- x", "Lemma a: |- A", "P"]) fails Problem { line: 2, .. }
}

test "a branch that's continued elsewhere doesn't take a heading" {
  expect assigned(["Lemma a: |- A", "{step} @1", "", "P @1\n--- x\nP"]) == "a"
  expect assigned(["P @1\n--- x\nP", "Lemma a: |- A", "{step} @1"]) fails Problem { line: 4, .. }
}

test "a heading needs a proof that ends before the next heading, or the end of the file" {
  expect assigned([
    " Lemma a: |- A",
    "{step} @1",
    "Lemma b: |- A",
    "P @1\n--- x\nP",
  ]) fails Problem {
    line: 1,
    column: 2,
    message: "this lemma has no proof that ends before the next heading, on line 5",
  }

  expect assigned([each(step, "\n\n"), "Lemma a: |- A"]) fails Problem {
    line: 4,
    column: 1,
    message: "this lemma has no proof that ends below it",
  }
}

test "a lemma's heading is printed above its drawing" with scenarios {
  expect_report(
    rules: classical,
    typed: "Lemma  right :P and Q|-Q\n{right_proof}",
    exit_code: 0,
    printed: """
      # Proof 1, which ends on line 4

      Lemma right: P & Q |- Q

      P & Q
      ----- &E
        Q

      # Open assumptions:
      #   P & Q at 2:1
      # Proved: P & Q |- Q
      """,
  )
}

test "a heading that's malformed or has no proof exits with 2" with scenarios {
  with_tool(() => {
    tree = "A & B\n----- &E\n  A\n"
    expect run_command("rules", input: "Lemma a: A & B |- A\nLemma b: A & B |- A\n\n{tree}")
      == refusal(
        "standard input:1:1: this lemma has no proof that ends before the next heading, on line 2"
      )
    expect run_command("rules", input: "Lemma left: A & B, |- A\n\n{tree}")
      == refusal("standard input:1:20: in this lemma's heading, expected a formula")
  })
}
