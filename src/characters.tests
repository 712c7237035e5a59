// Line endings, characters that can't be seen, and the ways to type an accent.
import unicode
import server/scenarios { run_command }
import ./helpers { classical, outline, short_rules }
import ./main { expect_refused, refusal, right_proof, with_tool, wrong_proof }
import ./page { Problem, found, read_rows }
import ./proofs { read_proofs }
import ./report { check_all }
import ./rules { read_rules }

test "a CR or FF is ignored at a line's end or before its #, but a vertical tab is refused" {
  typed = each("P%", "P%# why", "P # why%")
  expect found(typed.replace("%", each("\r", "\u{c}"))) == ["1..2 P"]
  expect found(typed.replace("%", "\u{b}")) fails Problem { line: 1, .. }
}

test "however its lines end, a file is refused or all of its proofs are read" {
  // These are all of Unicode's line breaks but LF.
  ending = each("\r\n", "\r", "\u{b}", "\u{c}", "\u{85}", "\u{2028}", "\u{2029}")
  lines = ["# first", "P", "--- x", "Q  # done", "", "# second", "R", "--- y", "S"]
  for chosen in 0..1 << lines.size {
    var text = ""
    for index, line in lines {
      text.add(line)
      text.add(if (chosen >> index) & 1 == 1 { ending } else { "\n" })
    }

    trees = read_proofs(text) catch Problem(_) {
      expect chosen > 0 and ending != "\r\n"
      continue
    }

    expect trees.map(tree => outline(tree)) == ["x(P) Q", "y(R) S"]
  }
}

test "a faulty proof can't hide in a comment whose line ends with a lone CR" with scenarios {
  with_tool(() => {
    second = "# Exercise 2\n{wrong_proof}".replace("\n", "\r")
    expect run_command("rules", input: "{right_proof}\n{second}") == refusal(
      "standard input:5:13: only some editors end the line here, so use a plain line ending"
    )
  })
}

test "a lone CR in a comment after a formula exits with 2" with scenarios {
  typed = "P & Q\n----- &E\n  P  # done\rQ\n"
  expect_refused(short_rules, typed, "standard input:3:12", "only some editors end the line here")
}

test "a character that can't be seen is refused, and not made part of a name" {
  expect found("----- &E\u{200b}") fails Problem {
    line: 1,
    column: 9,
    message: "there's an invisible character here, U+200B, so delete it",
  }

  expect found(each("P & Q\u{3164}", "--- →\u{fe0e}E", "--- &\u{ad}E")) fails Problem {
    column: 6,
    ..,
  }

  // Joining two files with `cat` can leave a byte order mark in the middle.
  expect read_rows("\u{feff}# one\n\u{feff}# two\n", :rules) fails Problem {
    line: 2,
    column: 1,
    ..,
  }
}

test "an invisible character after a name exits with 2" with scenarios {
  typed = "P & Q\n----- &E\u{200b}\n  P\n"
  message = "there's an invisible character here, U+200B"
  expect_refused(short_rules, typed, "standard input:2:9", message)
}

// The characters that have a Unicode property.
fn chars_with(property: Str) -> List<Char> {
  ranges = unicode.property_ranges(property) else panic("it's a property")
  var chars = List<Char>()
  for range in ranges.chunks(2) {
    for code in range[0]..=range[1] { chars.push(Char.of(u32(code)) else continue) }
  }

  chars
}

test "a character that can't be seen never changes a report without a word" {
  rules = read_rules(classical)
  source = "[P]^1\n------ ->I^1\nP -> P\n"
  wanted = check_all(source, rules, 80)
  expect not wanted.has_unproved
  unseen = chars_with(each("Default_Ignorable_Code_Point", "Format"))
  expect unseen.has('\u{200b}')
  for c in unseen {
    for at in 0..=source.size {
      checked = check_all("{source[..at]}{c}{source[at..]}", rules, 80) catch Problem(_) {
        continue
      }

      expect checked == wanted
    }
  }
}

// Checks one step from `premise` to `conclusion`, under a rule that only repeats a formula.
fn is_repeat(rule: Str, edge: Str, premise: Str, conclusion: Str) -> Bool {
  rules = read_rules("A\n--- {rule}\nA")
  not check_all("{premise}\n--- {edge}\n{conclusion}", rules, 80).has_unproved
}

test "an accent can be part of its letter, or be typed after it" {
  expect is_repeat("r\u{e9}it", "re\u{301}it", "P", "P")
  expect is_repeat("x", "x", "\u{e9}t\u{e9}", "e\u{301}te\u{301}")
  expect is_repeat("x", "x", "वर्षा", "वर्षा")

  // The ohm sign is another code for capital omega.
  expect is_repeat("x", "x", "\u{2126}", "\u{3a9}")

  expect not is_repeat("reit", "re\u{301}it", "P", "P")
  expect not is_repeat("x", "x", each("e\u{301}", "e₁", "𝑒"), "e")
}

test "spellings that Unicode counts as the same are one name, and one letter" {
  var letters = 0
  for c in chars_with("Assigned") {
    spellings = ["a{c}", unicode.nfd("a{c}"), unicode.nfc("a{c}")]
    if spellings[0] == spellings[1] or c.is_space() { continue }
    for first in spellings {
      for second in spellings {
        expect is_repeat(first, second, "P", "P")
        if unicode.is_letter(c) { expect is_repeat("x", "x", first, second) }
      }
    }

    if unicode.is_letter(c) { letters += 1 }
  }

  expect letters > 12_000
}
