// The runners here run the real main on a simulated machine, for the tests of every subject. The
// tests here are of the command line, the files that it names and the exit codes.
import server/scenarios { CommandResult, run_command, write_file }
import ./helpers { classical, lines_in, short_rules }

pub const right_proof = "P & Q\n----- &E\nQ\n"
pub const wrong_proof = "P | Q\n----- &E\nQ\n"

pub fn with_tool(scene: fn()) {
  scenarios.run(
    main,
    autostart: false,
    files: [("rules", classical), ("right", right_proof)],
    scene,
  )
}

pub fn refusal(message: Str) -> CommandResult {
  CommandResult { exit_code: 2, stderr: "prooftree: {message}\n" }
}

pub fn drawings(output: Str) -> Text {
  output.lines().filter(line => not line.starts_with("#")).join("\n")
}

// Each text is given without its last line ending.
pub fn expect_report(rules: Str, typed: Str, exit_code: u8, printed: Str) {
  with_tool(() => {
    write_file("my.rules", "{rules}\n")
    expect run_command("my.rules", input: "{typed}\n")
      == CommandResult { exit_code, stdout: "{printed}\n" }

    // The report is still a file of the same proofs.
    again = run_command("my.rules", input: printed)
    expect again.exit_code == exit_code and drawings(again.stdout) == drawings(printed)
    expect lines_in(again.stdout, [:last_line]) == lines_in(printed, [:last_line])
  })
}

pub fn expect_refused(rules: Str, typed: Str, place: Str, words: Str) {
  with_tool(() => {
    write_file("my.rules", rules)
    ran = run_command("my.rules", input: typed)
    expect ran.exit_code == 2 and ran.stdout == ""
    expect ran.stderr.starts_with("prooftree: {place}: ") and ran.stderr.contains(words)
  })
}

test "a right proof exits with 0, from a file or standard input" with scenarios {
  with_tool(() => {
    expect run_command(each("rules right", "rules", "rules -"), input: right_proof)
      == CommandResult {
        stdout: """
          # Proof 1, which ends on line 3

          P & Q
          ----- &E
            Q

          # Open assumptions:
          #   P & Q at 1:1
          # Proved: P & Q |- Q

          """,
      }
  })
}

test "a faulty step in any proof exits with 1, and the others are still checked" with scenarios {
  with_tool(() => {
    ran = run_command(
      "rules",
      input: each("{wrong_proof}\n{right_proof}", "{right_proof}\n{wrong_proof}"),
    )
    expect ran.exit_code == 1 and ran.stderr == ""
    expect ran.stdout.count("# Not proved: 1 faulty step.\n") == 1
    expect ran.stdout.count("# Proved: P & Q |- Q\n") == 1
  })
}

test "a file that can't be used exits with 2, and is named" with scenarios {
  with_tool(() => {
    write_file("bad", "P &\n--- x\nP")
    write_file("empty", "# nothing yet\n")
    expect run_command(each("bad right", "rules bad")) == refusal("bad:1:4: expected a formula")
    expect run_command(each("gone right", "rules gone")) == refusal("gone: no such file or folder")
    expect run_command("empty right") == refusal("empty: has no rules")
    expect run_command("rules empty") == refusal("empty: has no proofs")
    expect run_command("rules", input: [0xff]) == refusal("standard input: isn't UTF-8 text")
    expect run_command("").exit_code == 2
  })
}

const thesis_rules = """
  A    B       A & B       A & B
  ------ &I    ----- &E    ----- &E
  A & B          A           B

   [A]
    :
    B           A | B
  ------ ->I    ----- pick
  A -> B          A
  """

fn run_on_thesis(options: Str, typed: Str) -> CommandResult {
  write_file("my.rules", "{thesis_rules}\n")
  run_command("{options} my.rules", input: "{typed}\n")
}

// Each text is given without its last line ending.
fn expect_excerpt(options: Str, typed: Str, exit_code: u8, printed: Str) {
  with_tool(() => {
    expect run_on_thesis(options, typed) == CommandResult { exit_code, stdout: "{printed}\n" }
    expect lines_in(run_on_thesis("", printed).stdout, [:last_line])
      == lines_in(printed, [:last_line])
  })
}

test "--only leaves out other proofs, and their faults don't count" with scenarios {
  expect_excerpt(
    options: "--only swap",
    typed: """
      P & Q
      ----- &E
        R

      Lemma swap: A & B |- B & A

      A & B      A & B
      ----- &E   ----- &E
        B          A
        ------------ &I
           B & A

      Lemma id: |- A -> A

      [A]^1
      ------ ->I^1
      A -> A
      """,
    exit_code: 0,
    printed: """
      # Proof 2, which ends on line 11

      Lemma swap: A & B |- B & A

      A & B      A & B
      ----- &E   ----- &E
        B          A
        ------------ &I
           B & A

      # Open assumptions:
      #   A & B at 7:1
      #   A & B at 7:12
      # Proved: A & B |- B & A
      """,
  )
}

test "--only exits with 1 if its lemma isn't proved" with scenarios {
  expect_excerpt(
    options: "--only id",
    typed: """
      Lemma swap: A & B |- B & A

      A & B      A & B
      ----- &E   ----- &E
        B          A
        ------------ &I
           B & A

      Lemma id: |- A -> A

        A
      ------ ->I
      A -> A

      P & Q
      ----- &E
        R
      """,
    exit_code: 1,
    printed: """
      # Proof 2, which ends on line 13

      Lemma id: |- A -> A

        A
      ------ ->I
      A -> A

      # Open assumptions:
      #   A at 11:3
      # Not proved: the lemma doesn't assume A.
      """,
  )
}

test "--only shows every lemma of the name, in order" with scenarios {
  expect_excerpt(
    options: "--only end",
    typed: """
      Lemma end: A & B |- B

      A & B
      ----- &E
        A

      Lemma id: |- A -> A

      [A]^1
      ------ ->I^1
      A -> A

      Lemma end: A & B |- B

      A & B
      ----- &E
        B
      """,
    exit_code: 1,
    printed: """
      # Proof 1, which ends on line 5

      Lemma end: A & B |- B

      A & B
      ----- &E
        A

      # Open assumptions:
      #   A & B at 3:1
      # Not proved: it ends with A, and not with B.

      # Proof 3, which ends on line 17

      Lemma end: A & B |- B

      A & B
      ----- &E
        B

      # Open assumptions:
      #   A & B at 15:1
      # Proved: A & B |- B
      """,
  )
}

test "with --only, a section keeps its warnings and the whole file's signs" with scenarios {
  expect_excerpt(
    options: "--only réduit",
    typed: """
      P ∧ Q
      ───── &E
        P

      Lemma réduit: A | B |- A

      A | B
      ----- pick
        A
      """,
    exit_code: 0,
    printed: """
      # Proof 2, which ends on line 9

      Lemma réduit: A ∨ B ⊢ A

      A ∨ B
      ───── pick
        A

      # Open assumptions:
      #   A ∨ B at 7:1
      # Warning: pick, at 8:15 in the rules, is unsound: it fails when A = false, B = true.
      # Proved: A ∨ B ⊢ A
      """,
  )
}

test "with --only, a section keeps its tags" with scenarios {
  expect_excerpt(
    options: "--width 16 --only swap",
    typed: """
      P & Q      P & Q
      ----- &E   ----- &E
        P          Q
        ------------ &I
           P & Q

      Lemma swap: A & B |- B & A

      A & B      A & B
      ----- &E   ----- &E
        B          A
        ------------ &I
           B & A
      """,
    exit_code: 0,
    printed: """
      # Proof 2, which ends on line 13

      Lemma swap: A & B |- B & A

      A & B
      ----- &E
        B @2

             A & B
             ----- &E
      B @2     A
      ---------- &I
        B & A

      # Open assumptions:
      #   A & B at 9:1
      #   A & B at 9:12
      # Proved: A & B |- B & A
      """,
  )
}

test "--only refuses a name that only a rule has" with scenarios {
  with_tool(() => {
    typed = """
      Lemma swap: A & B |- B & A

      A & B      A & B
      ----- &E   ----- &E
        B          A
        ------------ &I
           B & A

      P | Q
      ----- pick
        P
      """
    expect run_on_thesis("--only pick", typed) == refusal("standard input: has no lemma named pick")
  })
}

test "--only refuses a file with a problem anywhere" with scenarios {
  with_tool(() => {
    typed = """
      Lemma swap: A & B |- B & A

      A & B      A & B
      ----- &E   ----- &E
        B          A
        ------------ &I
           B & A

      P &
      ----- &E
        P
      """
    expect run_on_thesis("--only swap", typed) == refusal("standard input:9:4: expected a formula")
  })
}

test "--only takes a name that starts with a dash" with scenarios {
  with_tool(() => {
    typed = "Lemma ->E: P & Q |- Q\n{right_proof}"
    ran = run_command(each("--only '->E' rules", "rules '--only=->E'"), input: typed)
    expect ran.exit_code == 0 and ran == run_command("rules", input: typed)
  })
}

test "a name that no lemma has is given back as it was typed" with scenarios {
  with_tool(() => {
    name = each("re\u{301}it", "two words", "")
    expect run_command("rules right --only '{name}'") == refusal("right: has no lemma named {name}")
    expect run_command("rules --only x", input: "# nothing yet\n")
      == refusal("standard input: has no proofs, so it has no lemma named x")
  })
}

test "--help gives --only" with scenarios {
  with_tool(() => { expect run_command("--help").stdout.contains("--only NAME") })
}

const mistyped_goal = """
  Lemma fst: A & B |- A
  A & B
  ----- &E
    A

  Lemma goal: P & Q |- P
  P | Q
  ----- fst
    P
  """

test "a second --only is refused, even with the same name" with scenarios {
  with_tool(() => {
    ran = run_on_thesis("--only goal --only {each("fst", "goal")}", mistyped_goal)
    expect ran.exit_code == 2 and ran.stdout == "" and ran.stderr.contains("twice")
  })
}

type Asked = fst | goal | missing
type Argument = only(Asked) | joined_only(Asked) | width

test "each lemma that a command line names is reported on, or the line is refused" (
  arguments: [Argument?; 4],
  rules_at: u8,
) with scenarios {
  var words = List<Text>(), names = List<Asked>()
  for argument in arguments {
    match argument else continue {
      :only(asked) => {
        words.push("--only {asked.name}")
        names.push(asked)
      }
      :joined_only(asked) => {
        words.push("--only={asked.name}")
        names.push(asked)
      }
      :width => words.push("--width 40")
    }
  }

  words.insert(Int(rules_at) % (words.size + 1), "rules")
  with_tool(() => {
    ran = run_command(words.join(" "), input: mistyped_goal)
    if names.size > 1 or names.has(:missing) {
      expect ran.exit_code == 2 and ran.stdout == ""
      expect ran.stderr.contains("twice") == (names.size > 1)
    } else {
      expect ran.exit_code == if names.has(:fst) { 0 } else { 1 }
      expect names.all(asked => ran.stdout.contains("\nLemma {asked.name}:"))
    }
  })
}

test "--only shows the lemma that a faulty step names, so the report can be mended" with scenarios {
  printed = """
    # Proof 1, which ends on line 4

    Lemma fst: A & B |- A

    A & B
    ----- &E
      A

    # Open assumptions:
    #   A & B at 2:1
    # Proved: A & B |- A

    # Proof 2, which ends on line 9

    Lemma goal: P & Q |- P

    P | Q
    ----- fst (!1)
      P

    # (!1) The step at 8:1 is faulty.
    #   fst goes from A & B to A, but premise 1 doesn't have the form A & B.
    # Open assumptions:
    #   P | Q at 7:1
    # Not proved: 1 faulty step.
    """
  expect_excerpt("--only goal", mistyped_goal, 1, printed)
  with_tool(() => {
    expect run_on_thesis("", printed.replace("P | Q", "P & Q")).exit_code == 0
  })
}

test "--only shows why an earlier lemma that a faulty step names has failed" with scenarios {
  expect_excerpt(
    options: "--only goal",
    typed: """
      Lemma fst: A & B |- A
      A & B
      ----- &E
        A

      Lemma snd: A & B |- B
      A & B
      ----- &E
        B

      Lemma deep: A & B & C |- A
      A & B & C
      --------- fst
        A & B
        ----- &I
          A

      Lemma goal: P & Q & R |- P
      P & Q & R
      --------- deep
          P

      Lemma deep: A & B |- B
      A & B
      ----- snd
        B
      """,
    exit_code: 1,
    printed: """
      # Proof 1, which ends on line 4

      Lemma fst: A & B |- A

      A & B
      ----- &E
        A

      # Open assumptions:
      #   A & B at 2:1
      # Proved: A & B |- A

      # Proof 3, which ends on line 16

      Lemma deep: A & B & C |- A

      A & B & C
      --------- fst
        A & B
        ----- &I (!1)
          A

      # (!1) The step at 15:3 is faulty.
      #   &I goes from A, B to A & B, but the step has 1 premise.
      # Open assumptions:
      #   A & B & C at 12:1
      # Not proved: 1 faulty step.

      # Proof 4, which ends on line 21

      Lemma goal: P & Q & R |- P

      P & Q & R
      --------- deep (!1)
          P

      # (!1) The step at 20:1 is faulty.
      #   Lemma deep, on line 11, isn't proved before this proof.
      #   Lemma deep, on line 23, isn't proved before this proof.
      # Open assumptions:
      #   P & Q & R at 19:1
      # Not proved: 1 faulty step.
      """,
  )
}

test "a proof in mixed spellings, with a byte order mark and CR LF, is redrawn at the last --width"
    with scenarios {
  typed = """
       [p₁ and q']^a      [p₁ /\\ q']^a   # both halves
       &E ----------      &E ---------
              q'               (p₁)
              ---------------------&I
                 q' & p₁
       ----------------------->I^a
       p₁ & q' implies q' & p₁
    """
  printed = """
    # Proof 1, which ends on line 7

    [p₁ & q']^a
    ----------- &E
        q' @1

              [p₁ & q']^a
              ----------- &E
      q' @1       p₁
      -------------- &I
         q' & p₁
    ------------------ ->I^a
    p₁ & q' -> q' & p₁

    # No assumptions are open.
    # Proved: |- p₁ & q' -> q' & p₁
    """
  with_tool(() => {
    write_file("my.rules", "{short_rules}\n")
    write_file("my.proof", "\u{feff}{typed}\n".replace("\n", "\r\n"))
    expect run_command("-w 99 -w 24 my.rules my.proof") == CommandResult { stdout: "{printed}\n" }
  })
}

test "--only says both that a file has no proofs and that it lacks the lemma" with scenarios {
  with_tool(() => {
    write_file("my.rules", "{short_rules}\n")
    expect run_command("--only x my.rules", input: "# nothing yet\n")
      == refusal("standard input: has no proofs, so it has no lemma named x")
  })
}
