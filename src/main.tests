// These tests run the real main on a simulated machine.
import server/scenarios { CommandResult, run_command, write_file }

const classical: Str = embed "../examples/classical.rules"
const right = "P & Q\n----- &E\nQ\n"
const wrong = "P | Q\n----- &E\nQ\n"

fn with_tool(scene: fn()) {
  scenarios.run(main, autostart: false, files: [("rules", classical), ("right", right)], scene)
}

fn refusal(message: Str) -> CommandResult {
  CommandResult { exit_code: 2, stderr: "prooftree: {message}\n" }
}

test "a right proof exits with 0, from a file or standard input" with scenarios {
  with_tool(() => {
    expect run_command(each("rules right", "rules", "rules -"), input: right) == CommandResult {
      stdout: """
        # Proof 1, which ends on line 3

        P & Q
        ----- &E
          Q

        # Open assumptions:
        #   P & Q at 1:1
        # Proved: P & Q |- Q

        """,
    }
  })
}

test "a faulty step in any proof exits with 1, and the others are still checked" with scenarios {
  with_tool(() => {
    ran = run_command("rules", input: each("{wrong}\n{right}", "{right}\n{wrong}"))
    expect ran.exit_code == 1 and ran.stderr == ""
    expect ran.stdout.count("# Not proved: 1 faulty step.\n") == 1
    expect ran.stdout.count("# Proved: P & Q |- Q\n") == 1
  })
}

test "the output has the signs of print if the proofs do" with scenarios {
  with_tool(() => {
    expect run_command("rules", input: right.replace("P &", "P ∧")).stdout.ends_with("P ∧ Q ⊢ Q\n")
    expect run_command("rules", input: "{right}# ∧").stdout.ends_with("P & Q |- Q\n")
  })
}

test "a file that can't be used exits with 2, and is named" with scenarios {
  with_tool(() => {
    write_file("bad", "P &\n--- x\nP")
    write_file("empty", "# nothing yet\n")
    expect run_command(each("bad right", "rules bad")) == refusal("bad:1:4: expected a formula")
    expect run_command(each("gone right", "rules gone")) == refusal("gone: no such file or folder")
    expect run_command("empty right") == refusal("empty: has no rules")
    expect run_command("rules empty") == refusal("empty: has no proofs")
    expect run_command("rules", input: [0xff]) == refusal("standard input: isn't UTF-8 text")
    expect run_command("").exit_code == 2
  })
}

test "the output can be checked again, and each proof has tags of its own" with scenarios {
  with_tool(() => {
    wide = """
      P & Q & R     P | Q | R
      --------- &E  --------- &E
          R             P
          --------------- &I
               R & P
      """
    first = run_command("rules --width 20", input: "{wide}\n\n{wide}")
    expect first.exit_code == 1 and first.stdout.contains("@2") and first.stdout.contains("&E (!1)")
    second = run_command("rules -w 20", input: first.stdout)
    expect second.exit_code == 1 and drawings(second.stdout) == drawings(first.stdout)
    expect run_command("rules right --width 0").exit_code == 2
  })
}

fn drawings(output: Str) -> Text {
  output.lines().filter(line => not line.starts_with("#")).join("\n")
}

test "the drawing keeps to --width, which is 80 unless it's given" with scenarios {
  with_tool(() => {
    (option, width) = each(("", 80), (" --width 30", 30), (" -w 100", 100))
    excess = each(0, 1)

    // In one piece, this takes `width + excess` columns.
    long = "P & {"Q".repeat(width + excess - 18)}"
    typed = [
      "P & Q      {long}",
      "----- &E   ----- &E",
      "  P          P",
      "  ------------ &I",
      "     P & P",
    ]
    drawn = drawings(run_command("rules{option}", input: typed.join("\n")).stdout)
    expect drawn.lines().all(line => line.size <= width)
    expect drawn.contains("@1") == (excess > 0)
  })
}

test "a faulty proof can't hide in a comment whose line ends with a lone CR" with scenarios {
  with_tool(() => {
    second = "# Exercise 2\n{wrong}".replace("\n", "\r")
    expect run_command("rules", input: "{right}\n{second}") == refusal(
      "standard input:5:13: only some editors end the line here, so use a plain line ending"
    )
  })
}
