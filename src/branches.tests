import server/scenarios
import ./helpers { one_step, outline, short_rules }
import ./main { expect_refused }
import ./page { Problem }
import ./proofs

// Each piece is one step: its premises, its rule and its conclusion. They end on lines 3, 7, 11 and
// so on.
fn joined(pieces: [(Str, Str, Str)]) -> List<Text> {
  text = pieces
    .map(
      ((premises, rule, conclusion)) => one_step(premises, rule, conclusion, bar_width: 20) + "\n"
    )
    .join("\n")
  proofs.read_proofs(text).map(tree => outline(tree))
}

test "a branch can come before or after its place, and have branches of its own" {
  expect joined([
    ("P", "x", "Q @first"),
    ("R and S @2  T", "z", "U"),
    ("Q @first", "y", "(R & S) @2"),
    ("P", "w", "V"),
  ]) == ["z(y(x(P) Q) R & S, T) U", "w(P) V"]
}

test "a branch is a premise of only one bar" {
  expect joined([("P", "x", "Q @a"), ("Q @a  Q @a", "y", "R")]) fails Problem {
    line: 5,
    column: 7,
    ..,
  }

  expect joined([("P", "x", "Q @a"), ("Q @a", "y", "R"), ("Q @a", "y", "S")]) fails Problem {
    line: 9,
    column: 1,
    message: "the branch @a is already a premise on line 5, and can only belong to one bar",
  }
}

test "a branch has to end with the formula that stands for it" {
  expect joined([("P", "x", "Q @a"), ("R @a", "y", "S")]) fails Problem {
    line: 5,
    column: 1,
    message: "the branch @a ends with Q on line 3, which is another formula",
  }
}

test "a tag has one branch and one place" {
  expect joined([("Q @a", "y", "R")]) fails Problem {
    line: 1,
    message: "no branch ends with @a",
    ..,
  }

  expect joined([("P", "x", "Q @a"), ("P", "y", "R")]) fails Problem { line: 3, .. }
  expect joined([("P", "x", "Q @a"), ("P", "y", "Q @a"), ("Q @a", "z", "R")]) fails Problem {
    line: 7,
    ..,
  }
}

test "a branch can't rest on itself" {
  expect joined([("P @a", "x", "P @a")]) fails Problem { line: 3, .. }
  expect joined([("P @a", "x", "P @b"), ("P @b", "x", "P @a")]) fails Problem { line: 3, .. }
  expect joined([("P @a", "x", "P @a"), ("P @a", "y", "Q")]) fails Problem { line: 1, .. }
}

test "a tag is a word, after a formula at the top or the bottom of a tree" {
  expect joined([(each("P @", "P @a b", "P @a@b"), "x", "Q")]) fails Problem {
    line: 1,
    column: 3,
    ..,
  }

  expect joined([("P", "x", "Q @a"), ("@a", "y", "R")]) fails Problem {
    line: 5,
    message: "expected a formula",
    ..,
  }

  expect joined([("P", "x", "Q @a\n--- y\nR")]) fails Problem { line: 3, .. }
}

// One step of a small file, by the tags on its premises and its conclusion. "" is no tag.
data Piece { name: Text, premises: List<Text>, tag: Text }

// Writes a piece out as `outline` does, unless a tag has no piece or they go round in a circle.
fn expanded(piece: Piece, pieces: [Piece], depth: Int = 0) -> Text? {
  if depth == pieces.size { return none }
  var premises = List<Text>()
  for tag in piece.premises {
    if tag == "" {
      premises.push("P")
    } else {
      premises.push(
        try expanded(try pieces.first_where(other => other.tag == tag), pieces, depth + 1)
      )
    }
  }

  "{piece.name}({premises.join(", ")}) P"
}

// The file's proofs, if writing them out uses each piece once.
fn joined_plainly(pieces: [Piece]) -> List<Text>? {
  var trees = List<Text>()
  for piece in pieces {
    if piece.tag == "" { trees.push(try expanded(piece, pieces)) }
  }

  if pieces.all(piece => trees.join(" ").count(piece.name) == 1) { trees } else { none }
}

test "three steps, however they're tagged, are joined exactly when each is used once" {
  tags = ["", "@a", "@b"]
  var accepted = 0
  for number in 0..tags.size.pow(9) {
    chosen = List.filled_by(9, at => tags[number / tags.size.pow(at) % tags.size])
    pieces = List.filled_by(3, at => Piece {
      name: "x{at}",
      premises: [chosen[3 * at], chosen[3 * at + 1]],
      tag: chosen[3 * at + 2],
    })

    text = pieces
      .map(piece => "P{piece.premises.join("  P")}\n--------- {piece.name}\nP{piece.tag}\n")
      .join("\n")
    if joined_plainly(pieces) is some(trees) {
      expect proofs.read_proofs(text).map(tree => outline(tree)) == trees
      accepted += 1
    } else {
      expect proofs.read_proofs(text) fails Problem { .. }
    }
  }

  // One file has three proofs, 24 have two, and 60 have one.
  expect accepted == 85
}

test "a branch that's used twice exits with 2" with scenarios {
  typed = "P & Q\n----- &E\nP @a\n\nP @a   P @a\n----------- &I\n   P & P\n"
  message = "the branch @a is already a premise on line 5"
  expect_refused(short_rules, typed, "standard input:5:8", message)
}
