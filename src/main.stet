// prooftree [--width N] [--only NAME] RULES [PROOFS]
//
// Exits with 0 if every proof is proved, 1 if a step is faulty or a lemma isn't proved, 2 if a file
// can't be read or understood, and 3 if output was lost. With --only, 0 and 1 are about the lemmas
// of that name, and it exits with 2 if there are none.
import cli
import io
import system
import ./excerpt
import ./page { Problem }
import ./report { Report }
import ./rules { Rule }

// Checks proof trees against your rules, marks the faulty steps and lists the open assumptions.
data Options {
  rules: cli.File,          // the rules, each drawn as one step
  proofs: cli.FileOrDash?,  // the proofs (default: standard input)
  width: List<Width>,       // draw branches separately to stay within N columns, 80 by default
  only: cli.AnyText?,       // show just the lemmas of this name, and the lemmas that they use
}

type Width = Int where it >= 1, "has to be at least 1"

const default_width = 80

Options is cli.Cli {
  rules as "RULES", proofs as "PROOFS", width as "-w --width", only as "--only NAME"
}

type Unusable { message: Text }

fn read_source(path: Path?, name: Str) -> Text {
  bytes = io.reader_or_stdin(path).read_all() catch e { fail Unusable { message: e.unquoted() } }
  bytes.into_text() else fail Unusable { message: "{name}: isn't UTF-8 text" }
}

fn located(name: Str, problem: Problem) -> Unusable {
  Unusable { message: "{name}:{problem.line}:{problem.column}: {problem.message}" }
}

fn load_rules(file: cli.File) -> List<Rule> {
  name = file.text()
  loaded = rules.read_rules(read_source(file.path(), name)) catch Problem(problem) {
    fail located(name, problem)
  }

  if loaded.is_empty() { fail Unusable { message: "{name}: has no rules" } }
  loaded
}

fn run(options: Options) -> Report {
  loaded = load_rules(options.rules)
  file = options.proofs?.file()
  name: Str = file?.text() else "standard input"
  checked = report.check_all(
    read_source(file?.path(), name),
    loaded,
    options.width.last() else default_width,
  ) catch Problem(problem) {
    fail located(name, problem)
  }

  only = options.only?.text()
  if checked.sections.is_empty() {
    sequel: Text = if only is some(lemma) { ", so it has no lemma named {lemma}" } else { "" }
    fail Unusable { message: "{name}: has no proofs{sequel}" }
  }

  lemma = only else return checked
  excerpt.for_lemma(checked, lemma)
    else fail Unusable { message: "{name}: has no lemma named {lemma}" }
}

fn main() -> u8 {
  // Apart from --help, exit codes 0 and 1 give the report's verdict, and all of it was printed.
  claim if result <= 1 {
    cli.read<Options> failed _ or any cli.read<Options> returned options {
      any report.check_all returned checked {
        if options.only is some(name) {
          excerpt.for_lemma(checked, name.text()) is some(shown)
            and result == Int(shown.has_unproved)
            and io.printed() == shown.text().bytes
        } else {
          result == Int(checked.has_unproved) and io.printed() == checked.text().bytes
        }
      }
    }
  }

  // A file whose proofs were checked isn't refused, unless --only names none of its lemmas.
  claim every report.check_all returned checked {
    every cli.read<Options> returned options {
      if options.only is some(name) {
        (result == 2) == (excerpt.for_lemma(checked, name.text()) is none)
      } else {
        checked.sections.is_empty() or result != 2
      }
    }
  }

  // Only an option that's a List can be repeated, so no lemma's name is dropped without a word.
  options = cli.read<Options>("prooftree", reject_repeats: true) catch e { return cli.report(e) }
  checked = run(options) catch e {
    return io.report(2, "prooftree: {system.unquoted_line(e.message)}")
  }

  io.with_stdout(add => add(checked.text())) catch e {
    return io.report(3, "prooftree: output was lost: {e}")
  }

  if checked.has_unproved { 1 } else { 0 }
}
