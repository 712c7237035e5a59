// The runners here run the real main on a simulated machine, for the tests of every subject. The
// tests here are of the command line, the files that it names and the exit codes.
import server/scenarios { CommandResult, run_command, write_file }
import ./helpers { classical, lines_in, short_rules }

pub const right_proof = "P & Q\n----- &E\nQ\n"
pub const wrong_proof = "P | Q\n----- &E\nQ\n"

pub fn with_tool(scene: fn()) {
  scenarios.run(
    main,
    autostart: false,
    files: [("rules", classical), ("right", right_proof)],
    scene,
  )
}

pub fn refusal(message: Str) -> CommandResult {
  CommandResult { exit_code: 2, stderr: "prooftree: {message}\n" }
}

pub fn drawings(output: Str) -> Text {
  output.lines().filter(line => not line.starts_with("#")).join("\n")
}

// Each text is given without its last line ending.
pub fn expect_report(rules: Str, typed: Str, exit_code: u8, printed: Str) {
  with_tool(() => {
    write_file("my.rules", "{rules}\n")
    expect run_command("my.rules", input: "{typed}\n")
      == CommandResult { exit_code, stdout: "{printed}\n" }

    // The report is still a file of the same proofs.
    again = run_command("my.rules", input: printed)
    expect again.exit_code == exit_code and drawings(again.stdout) == drawings(printed)
    expect lines_in(again.stdout, [:last_line]) == lines_in(printed, [:last_line])
  })
}

pub fn expect_refused(rules: Str, typed: Str, place: Str, words: Str) {
  with_tool(() => {
    write_file("my.rules", rules)
    ran = run_command("my.rules", input: typed)
    expect ran.exit_code == 2 and ran.stdout == ""
    expect ran.stderr.starts_with("prooftree: {place}: ") and ran.stderr.contains(words)
  })
}

test "a right proof exits with 0, from a file or standard input" with scenarios {
  with_tool(() => {
    expect run_command(each("rules right", "rules", "rules -"), input: right_proof)
      == CommandResult {
        stdout: """
          # Proof 1, which ends on line 3

          P & Q
          ----- &E
            Q

          # Open assumptions:
          #   P & Q at 1:1
          # Proved: P & Q |- Q

          """,
      }
  })
}

test "a faulty step in any proof exits with 1, and the others are still checked" with scenarios {
  with_tool(() => {
    ran = run_command(
      "rules",
      input: each("{wrong_proof}\n{right_proof}", "{right_proof}\n{wrong_proof}"),
    )
    expect ran.exit_code == 1 and ran.stderr == ""
    expect ran.stdout.count("# Not proved: 1 faulty step.\n") == 1
    expect ran.stdout.count("# Proved: P & Q |- Q\n") == 1
  })
}

test "a file that can't be used exits with 2, and is named" with scenarios {
  with_tool(() => {
    write_file("bad", "P &\n--- x\nP")
    write_file("empty", "# nothing yet\n")
    expect run_command(each("bad right", "rules bad")) == refusal("bad:1:4: expected a formula")
    expect run_command(each("gone right", "rules gone")) == refusal("gone: no such file or folder")
    expect run_command("empty right") == refusal("empty: has no rules")
    expect run_command("rules empty") == refusal("empty: has no proofs")
    expect run_command("rules", input: [0xff]) == refusal("standard input: isn't UTF-8 text")
    expect run_command("").exit_code == 2
  })
}

test "a proof in mixed spellings, with a byte order mark and CR LF, is redrawn at the last --width"
    with scenarios {
  typed = """
       [p₁ and q']^a      [p₁ /\\ q']^a   # both halves
       &E ----------      &E ---------
              q'               (p₁)
              ---------------------&I
                 q' & p₁
       ----------------------->I^a
       p₁ & q' implies q' & p₁
    """
  printed = """
    # Proof 1, which ends on line 7

    [p₁ & q']^a
    ----------- &E
        q' @1

              [p₁ & q']^a
              ----------- &E
      q' @1       p₁
      -------------- &I
         q' & p₁
    ------------------ ->I^a
    p₁ & q' -> q' & p₁

    # No assumptions are open.
    # Proved: |- p₁ & q' -> q' & p₁
    """
  with_tool(() => {
    write_file("my.rules", "{short_rules}\n")
    write_file("my.proof", "\u{feff}{typed}\n".replace("\n", "\r\n"))
    expect run_command("-w 99 -w 24 my.rules my.proof") == CommandResult { stdout: "{printed}\n" }
  })
}

const readme: Str = embed "../README.md"
const swap_example: Str = embed "../examples/swap.proof"
const mistakes_example: Str = embed "../examples/mistakes.proof"

fn indented(text: Str) -> Text {
  text.lines().map(line => "{"    {line}".trim_end()}\n").join("")
}

test "README.md shows its first examples as they're typed, and as they're reported" with scenarios {
  (name, typed) = each(("swap", swap_example), ("mistakes", mistakes_example))
  command = "$ prooftree examples/classical.rules examples/{name}.proof"
  expect readme.contains("\n\n{indented(typed)}\n")
  with_tool(() => {
    printed = run_command("rules", input: typed).stdout
    expect readme.contains("{indented("{command}\n{printed}")}\n")
  })
}
