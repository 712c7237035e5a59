// All the tests of --only. The first are of which sections it shows.
import random
import server/scenarios { CommandResult, run_command, write_file }
import ./guarantees { any_thesis, edges, with_slips }
import ./helpers { classical, lines_in, short_rules }
import ./lemma_model { Letter, Name, any_letter, any_typed, model }
import ./main { refusal, right_proof, with_tool }
import ./rules { read_rules }

// `same` is sound, and `any` lets any formula follow from any other.
const student_rules = "A\n--- same\nA\n\nA\n--- any\nB"

// Types a lemma that goes from A to A by these steps.
fn lemma(name: Str, steps: [Str]) -> Text {
  "Lemma {name}: A |- A\nA\n{steps.map(step => "--- {step}\nA\n").join("")}"
}

fn excerpt_of(typed: [Text], name: Str) -> Report? {
  for_lemma(report.check_all(typed.join("\n"), read_rules(student_rules), 80), name)
}

// Gives the numbers of the proofs that are shown for the lemma `goal`.
fn numbers_shown(typed: [Text]) -> List<Int> {
  shown = excerpt_of(typed, "goal") else panic("it has that lemma")
  shown.text().lines().filter_map(line => line.strip_prefix("# Proof ")?.cut(',').0.to_int())
}

test "a lemma comes with those that it uses, directly or not, and with none that use it" {
  expect numbers_shown([
    lemma("base", ["same"]),
    lemma("aside", ["base"]),
    lemma("middle", ["base"]),
    lemma("goal", ["middle", "middle"]),
    lemma("later", ["goal"]),
  ]) == [1, 3, 4]
}

test "each lemma of the name brings those that it uses, even if it isn't proved" {
  expect numbers_shown([
    lemma("a", ["same"]),
    lemma("goal", ["a", "guess"]),
    lemma("b", ["same"]),
    lemma("c", ["same"]),
    lemma("goal", ["b"]),
  ]) == [1, 2, 3, 5]
}

test "of the lemmas that allow a step, only the one that it follows is shown" {
  expect numbers_shown([lemma("x", ["same"]), lemma("x", ["same"]), lemma("goal", ["x"])]) == [1, 3]
  expect numbers_shown([lemma("x", ["any"]), lemma("x", ["same"]), lemma("goal", ["x"])]) == [2, 3]
  expect numbers_shown([lemma("x", ["any"]), lemma("x", ["any"]), lemma("goal", ["x"])]) == [1, 3]
}

test "a lemma that shares a rule's name is shown only if it spares the step a warning" {
  expect numbers_shown([lemma("same", ["same"]), lemma("goal", ["same"])]) == [2]
  expect numbers_shown([lemma("any", ["any"]), lemma("goal", ["any"])]) == [2]
  expect numbers_shown([lemma("any", ["same"]), lemma("goal", ["any"])]) == [1, 2]
}

test "a faulty step brings every earlier lemma of its name, proved or not, and no later one" {
  expect numbers_shown([lemma("x", ["guess"]), lemma("goal", ["x"]), lemma("x", ["same"])])
    == [1, 2]
  expect numbers_shown([lemma("x", ["same"]), lemma("goal", ["x^1"])]) == [1, 2]
  expect numbers_shown([lemma("same", ["any"]), lemma("same", ["any"]), lemma("goal", ["same^1"])])
    == [1, 2, 3]
}

test "those bring others in turn, and a faulty step that isn't shown brings none" {
  expect numbers_shown([
    lemma("a", ["same"]),
    lemma("b", ["guess"]),
    lemma("c", ["same"]),
    lemma("x", ["a", "b"]),
    lemma("b", ["same"]),
    lemma("aside", ["c^1"]),
    lemma("goal", ["x", "x"]),
  ]) == [1, 2, 4, 7]
}

test "only the lemmas of the name count toward the verdict, and all of them do" {
  (first, other, last) = (each("same", "guess"), each("same", "guess"), each("same", "guess"))
  typed = [lemma("goal", [first]), lemma("other", [other]), lemma("goal", [last])]
  expect excerpt_of(typed, "goal")?.has_unproved == (first == "guess" or last == "guess")
}

test "a name matches letter for letter, however its accents are typed" {
  typed = [lemma(each("r\u{e9}it", "re\u{301}it"), ["same"])]
  expect excerpt_of(typed, each("r\u{e9}it", "re\u{301}it")) is not none
  expect excerpt_of(typed, each("reit", "R\u{e9}it", "r\u{e9}", "same", "")) is none
}

test "a section has the lemmas that its steps follow, and no others of their name" {
  typed = [
    "Lemma x: A & B |- A",
    "A & B\n--- &E\nA",
    "Lemma x: A & B |- B",
    "A & B\n--- &E\nB",
    "Lemma x: A & B |- B",
    "A & B\n--- x\nB",
    "Lemma &E: A & B |- A",
    "A & B\n--- x\nA",
    "\nP & Q\n--- &E\nP\n--- x\nQ",
  ]
  sections = report.check_all(typed.join("\n"), read_rules(classical), 80).sections
  expect sections.map(section => section.lemmas_used.map(span => span.line))
    == [[], [], [5], [1], []]
}

// These are on generated files.

test "--only gives the model's sections unchanged, and they check the same again" (seed: u64) {
  var rng = random.new(seed)
  file = List.filled_by(20, _ => any_typed(edit rng))
  whole = report.check_all(
    file.map(typed => typed.text()).join("\n"),
    read_rules(lemma_model.student_rules),
    80,
  )
  sections = "\n{whole.text()}".split_text("\n# Proof ").map(rest => "# Proof {rest}")
  wanted = model(file)
  for name in Name.all {
    named = List.filled_by(file.size, index => index).filter(index => file[index].goal?.0 == name)
    shown = for_lemma(whole, name.name) else {
      expect named.is_empty()
      continue
    }

    needed = Set.of(named.flat_map(index => wanted.needs[index])).keys().sorted()
    expect not named.is_empty()
    expect shown.text() == needed.map(index => sections[index + 1]).join("\n")
    expect shown.has_unproved == named.any(index => not wanted.proved.has(index))

    again = report.check_all(shown.text(), read_rules(lemma_model.student_rules), 80)
    expect lines_in(again.text(), [:warning, :last_line])
      == lines_in(shown.text(), [:warning, :last_line])
  }
}

// Whether the step whose bar is on the line with this index is faulty, once it's given these
// letters.
fn is_faulty_once_mended(text: Str, bar: Int, premise: Letter, conclusion: Letter) -> Bool {
  var lines = text.lines().map(line => copy line)
  lines[bar - 1] = premise.name
  lines[bar + 1] = conclusion.name
  report.check_all(lines.join("\n"), read_rules(lemma_model.student_rules), 80)
    .text()
    .contains("The step at {bar + 1}:1 is faulty.")
}

test "a step that's mended in a saved --only report is judged as in the whole file" (seed: u64) {
  var rng = random.new(seed)
  typed = List.filled_by(12, _ => any_typed(edit rng).text()).join("\n")
  whole = report.check_all(typed, read_rules(lemma_model.student_rules), 80)
  for name in Name.all {
    saved = for_lemma(whole, name.name)?.text() else continue

    // Each mark in a drawing is explained below it, with the step's place in the whole file.
    lines = saved.lines()
    marked = List
      .filled_by(lines.size, at => at)
      .filter(at => lines[at].starts_with("--- "))
      .filter(at => lines[at].contains("(!"))
    places = lines.filter_map(line => line.cut_text(") The step at ").1?.cut(':').0.to_int())
    expect marked.size == places.size
    for index, bar in marked {
      (premise, conclusion) = (any_letter(edit rng), any_letter(edit rng))
      expect is_faulty_once_mended(saved, bar, premise, conclusion)
        == is_faulty_once_mended(typed, places[index] - 1, premise, conclusion)
    }
  }
}

test "with --only, the report checks the same again, warnings and all" {
  var rng = random.new(2), helpers = 0
  for round in 0..40 {
    rules = read_rules(if round == 0 { classical } else { with_slips(edit rng) })
    whole = report.check_all(any_thesis(edit rng, rules), rules, 1 + rng.below(40))
    for name in [edges[0][0], edges[1][0]] {
      shown = for_lemma(whole, name) else continue
      again = report.check_all(shown.text(), rules, 80)
      expect lines_in(again.text(), [:heading, :last_line])
        == lines_in(shown.text(), [:heading, :last_line])
      expect lines_in(again.text(), [:warning]) == lines_in(shown.text(), [:warning])
      expect again.has_unproved == shown.has_unproved
      helpers += shown.sections.count(section => section.heading?.name != name)
    }
  }

  expect helpers > 10
}

// The rest run the whole command.

const thesis_rules = """
  A    B       A & B       A & B
  ------ &I    ----- &E    ----- &E
  A & B          A           B

   [A]
    :
    B           A | B
  ------ ->I    ----- pick
  A -> B          A
  """

const mistyped_goal = """
  Lemma fst: A & B |- A
  A & B
  ----- &E
    A

  Lemma goal: P & Q |- P
  P | Q
  ----- fst
    P
  """

fn run_on_thesis(options: Str, typed: Str) -> CommandResult {
  write_file("my.rules", "{thesis_rules}\n")
  run_command("{options} my.rules", input: "{typed}\n")
}

// Each text is given without its last line ending.
fn expect_excerpt(options: Str, typed: Str, exit_code: u8, printed: Str) {
  with_tool(() => {
    expect run_on_thesis(options, typed) == CommandResult { exit_code, stdout: "{printed}\n" }
    expect lines_in(run_on_thesis("", printed).stdout, [:last_line])
      == lines_in(printed, [:last_line])
  })
}

test "--only leaves out other proofs, and their faults don't count" with scenarios {
  expect_excerpt(
    options: "--only swap",
    typed: """
      P & Q
      ----- &E
        R

      Lemma swap: A & B |- B & A

      A & B      A & B
      ----- &E   ----- &E
        B          A
        ------------ &I
           B & A

      Lemma id: |- A -> A

      [A]^1
      ------ ->I^1
      A -> A
      """,
    exit_code: 0,
    printed: """
      # Proof 2, which ends on line 11

      Lemma swap: A & B |- B & A

      A & B      A & B
      ----- &E   ----- &E
        B          A
        ------------ &I
           B & A

      # Open assumptions:
      #   A & B at 7:1
      #   A & B at 7:12
      # Proved: A & B |- B & A
      """,
  )
}

test "--only exits with 1 if its lemma isn't proved" with scenarios {
  expect_excerpt(
    options: "--only id",
    typed: """
      Lemma swap: A & B |- B & A

      A & B      A & B
      ----- &E   ----- &E
        B          A
        ------------ &I
           B & A

      Lemma id: |- A -> A

        A
      ------ ->I
      A -> A

      P & Q
      ----- &E
        R
      """,
    exit_code: 1,
    printed: """
      # Proof 2, which ends on line 13

      Lemma id: |- A -> A

        A
      ------ ->I
      A -> A

      # Open assumptions:
      #   A at 11:3
      # Not proved: the lemma doesn't assume A.
      """,
  )
}

test "--only shows every lemma of the name, in order" with scenarios {
  expect_excerpt(
    options: "--only end",
    typed: """
      Lemma end: A & B |- B

      A & B
      ----- &E
        A

      Lemma id: |- A -> A

      [A]^1
      ------ ->I^1
      A -> A

      Lemma end: A & B |- B

      A & B
      ----- &E
        B
      """,
    exit_code: 1,
    printed: """
      # Proof 1, which ends on line 5

      Lemma end: A & B |- B

      A & B
      ----- &E
        A

      # Open assumptions:
      #   A & B at 3:1
      # Not proved: it ends with A, and not with B.

      # Proof 3, which ends on line 17

      Lemma end: A & B |- B

      A & B
      ----- &E
        B

      # Open assumptions:
      #   A & B at 15:1
      # Proved: A & B |- B
      """,
  )
}

test "with --only, a section keeps its warnings and the whole file's signs" with scenarios {
  expect_excerpt(
    options: "--only réduit",
    typed: """
      P ∧ Q
      ───── &E
        P

      Lemma réduit: A | B |- A

      A | B
      ----- pick
        A
      """,
    exit_code: 0,
    printed: """
      # Proof 2, which ends on line 9

      Lemma réduit: A ∨ B ⊢ A

      A ∨ B
      ───── pick
        A

      # Open assumptions:
      #   A ∨ B at 7:1
      # Warning: pick, at 8:15 in the rules, is unsound: it fails when A = false, B = true.
      # Proved: A ∨ B ⊢ A
      """,
  )
}

test "with --only, a section keeps its tags" with scenarios {
  expect_excerpt(
    options: "--width 16 --only swap",
    typed: """
      P & Q      P & Q
      ----- &E   ----- &E
        P          Q
        ------------ &I
           P & Q

      Lemma swap: A & B |- B & A

      A & B      A & B
      ----- &E   ----- &E
        B          A
        ------------ &I
           B & A
      """,
    exit_code: 0,
    printed: """
      # Proof 2, which ends on line 13

      Lemma swap: A & B |- B & A

      A & B
      ----- &E
        B @2

             A & B
             ----- &E
      B @2     A
      ---------- &I
        B & A

      # Open assumptions:
      #   A & B at 9:1
      #   A & B at 9:12
      # Proved: A & B |- B & A
      """,
  )
}

test "--only shows the lemma that a faulty step names, so the report can be mended" with scenarios {
  printed = """
    # Proof 1, which ends on line 4

    Lemma fst: A & B |- A

    A & B
    ----- &E
      A

    # Open assumptions:
    #   A & B at 2:1
    # Proved: A & B |- A

    # Proof 2, which ends on line 9

    Lemma goal: P & Q |- P

    P | Q
    ----- fst (!1)
      P

    # (!1) The step at 8:1 is faulty.
    #   fst goes from A & B to A, but premise 1 doesn't have the form A & B.
    # Open assumptions:
    #   P | Q at 7:1
    # Not proved: 1 faulty step.
    """
  expect_excerpt("--only goal", mistyped_goal, 1, printed)
  with_tool(() => {
    expect run_on_thesis("", printed.replace("P | Q", "P & Q")).exit_code == 0
  })
}

test "--only shows why an earlier lemma that a faulty step names has failed" with scenarios {
  expect_excerpt(
    options: "--only goal",
    typed: """
      Lemma fst: A & B |- A
      A & B
      ----- &E
        A

      Lemma snd: A & B |- B
      A & B
      ----- &E
        B

      Lemma deep: A & B & C |- A
      A & B & C
      --------- fst
        A & B
        ----- &I
          A

      Lemma goal: P & Q & R |- P
      P & Q & R
      --------- deep
          P

      Lemma deep: A & B |- B
      A & B
      ----- snd
        B
      """,
    exit_code: 1,
    printed: """
      # Proof 1, which ends on line 4

      Lemma fst: A & B |- A

      A & B
      ----- &E
        A

      # Open assumptions:
      #   A & B at 2:1
      # Proved: A & B |- A

      # Proof 3, which ends on line 16

      Lemma deep: A & B & C |- A

      A & B & C
      --------- fst
        A & B
        ----- &I (!1)
          A

      # (!1) The step at 15:3 is faulty.
      #   &I goes from A, B to A & B, but the step has 1 premise.
      # Open assumptions:
      #   A & B & C at 12:1
      # Not proved: 1 faulty step.

      # Proof 4, which ends on line 21

      Lemma goal: P & Q & R |- P

      P & Q & R
      --------- deep (!1)
          P

      # (!1) The step at 20:1 is faulty.
      #   Lemma deep, on line 11, isn't proved before this proof.
      #   Lemma deep, on line 23, isn't proved before this proof.
      # Open assumptions:
      #   P & Q & R at 19:1
      # Not proved: 1 faulty step.
      """,
  )
}

test "--only refuses a name that only a rule has" with scenarios {
  with_tool(() => {
    typed = """
      Lemma swap: A & B |- B & A

      A & B      A & B
      ----- &E   ----- &E
        B          A
        ------------ &I
           B & A

      P | Q
      ----- pick
        P
      """
    expect run_on_thesis("--only pick", typed) == refusal("standard input: has no lemma named pick")
  })
}

test "--only refuses a file with a problem anywhere" with scenarios {
  with_tool(() => {
    typed = """
      Lemma swap: A & B |- B & A

      A & B      A & B
      ----- &E   ----- &E
        B          A
        ------------ &I
           B & A

      P &
      ----- &E
        P
      """
    expect run_on_thesis("--only swap", typed) == refusal("standard input:9:4: expected a formula")
  })
}

test "--only takes a name that starts with a dash" with scenarios {
  with_tool(() => {
    typed = "Lemma ->E: P & Q |- Q\n{right_proof}"
    ran = run_command(each("--only '->E' rules", "rules '--only=->E'"), input: typed)
    expect ran.exit_code == 0 and ran == run_command("rules", input: typed)
  })
}

test "a name that no lemma has is given back as it was typed" with scenarios {
  with_tool(() => {
    name = each("re\u{301}it", "two words", "")
    expect run_command("rules right --only '{name}'") == refusal("right: has no lemma named {name}")
    expect run_command("rules --only x", input: "# nothing yet\n")
      == refusal("standard input: has no proofs, so it has no lemma named x")
  })
}

test "--only says both that a file has no proofs and that it lacks the lemma" with scenarios {
  with_tool(() => {
    write_file("my.rules", "{short_rules}\n")
    expect run_command("--only x my.rules", input: "# nothing yet\n")
      == refusal("standard input: has no proofs, so it has no lemma named x")
  })
}

test "--help gives --only" with scenarios {
  with_tool(() => { expect run_command("--help").stdout.contains("--only NAME") })
}

test "a second --only is refused, even with the same name" with scenarios {
  with_tool(() => {
    ran = run_on_thesis("--only goal --only {each("fst", "goal")}", mistyped_goal)
    expect ran.exit_code == 2 and ran.stdout == "" and ran.stderr.contains("twice")
  })
}

type Asked = fst | goal | missing
type Argument = only(Asked) | joined_only(Asked) | width

test "each lemma that a command line names is reported on, or the line is refused" (
  arguments: [Argument?; 4],
  rules_at: u8,
) with scenarios {
  var words = List<Text>(), names = List<Asked>()
  for argument in arguments {
    match argument else continue {
      :only(asked) => {
        words.push("--only {asked.name}")
        names.push(asked)
      }
      :joined_only(asked) => {
        words.push("--only={asked.name}")
        names.push(asked)
      }
      :width => words.push("--width 40")
    }
  }

  words.insert(Int(rules_at) % (words.size + 1), "rules")
  with_tool(() => {
    ran = run_command(words.join(" "), input: mistyped_goal)
    if names.size > 1 or names.has(:missing) {
      expect ran.exit_code == 2 and ran.stdout == ""
      expect ran.stderr.contains("twice") == (names.size > 1)
    } else {
      expect ran.exit_code == if names.has(:fst) { 0 } else { 1 }
      expect names.all(asked => ran.stdout.contains("\nLemma {asked.name}:"))
    }
  })
}
