// Reads the headings that state lemmas, as in `Lemma MT: A -> B, ~B |- ~A`.
import ./formula { Formula, Style }
import ./notation
import ./page { Span, Statement }
import ./proofs { Proof }

pub data Heading { name: Text, span: Span, premises: List<Formula>, conclusion: Formula }

pub fn Heading.show(self, style: Style) -> Text {
  given = @premises.map(premise => " {premise.show(style)}").join(",")
  "{page.heading_word} {@name}:{given} {style.turnstile} {@conclusion.show(style)}"
}

// Each heading is with the first proof that ends below it, and no other proof has one.
pub spec fn are_assigned(assigned: [Heading?], headings: [Heading], trees: [Proof]) -> Bool {
  assigned.size == trees.size
    and (every heading in headings { assigned.has(heading) })
    and every i, tree in trees {
      if assigned[i] is some(heading) {
        headings.has(heading)
          and tree.last_line() > heading.span.line
          and every earlier in trees[..i] { earlier.last_line() <= heading.span.line }
      }
    }
}

// Returns the headings from top to bottom.
pub fn read_headings(text: Str) -> List<Heading> {
  page.find_headings(text).map(line => read_heading(line)) catch problem {
    fail page.Problem { ..problem, message: "in this lemma's heading, {problem.message}" }
  }
}

// Returns each proof's heading, if it has one.
pub fn assign(headings: [Heading], trees: [Proof]) -> List<Heading?> {
  claim if succeeds { are_assigned(result, headings, trees) }

  var assigned = List<Heading?>(), next: Size = 0
  for done, tree in trees {
    // The headings so far each have their proof, and no proof so far ends below the next.
    invariant next <= headings.size and are_assigned(assigned, headings[..next], trees[..done])
    invariant if next < headings.size {
      every earlier in trees[..done] { earlier.last_line() <= headings[next].span.line }
    }

    if headings.get(next) is not some(heading) or tree.last_line() <= heading.span.line {
      assigned.push(none)
      continue
    }

    if headings.get(next + 1) is some(later) and later.span.line < tree.last_line() {
      fail heading.span.problem(
        "this lemma has no proof that ends before the next heading, on line {later.span.line}"
      )
    }

    assigned.push(heading)
    next += 1
  }

  if headings.get(next) is some(heading) {
    fail heading.span.problem("this lemma has no proof that ends below it")
  }

  assigned
}

fn read_heading(line: Statement) -> Heading {
  colon = line.text.find(':') else panic("every heading has a colon")
  name = read_name(line, colon)
  start = colon + 1
  (given, concluded) = cut_at_turnstile(line.text[start..])
    else fail line.problem_at(start, "expected |- or ⊢ before the conclusion")
  premises: List<Formula> = if given.is_blank() {
    []
  } else {
    notation.parse_list_within(line, start, start + given.size, "a comma before the next premise")
  }

  end = line.text.size
  conclusion = notation.parse_within(line, end - concluded.size, end, "nothing more")
  Heading { name, span: line.span, premises, conclusion }
}

fn read_name(line: Statement, colon: Size) -> Text {
  typed = line.text[page.heading_word.size..colon].trim_start()
  name = typed.trim_end()
  if name.is_empty() or name.has(' ') or name.has('^') {
    fail line.problem_at(colon - typed.size, "expected a name with no space or ^, and then a colon")
  }

  name
}

fn cut_at_turnstile(text: Str) -> (Str, Str)? {
  for style in Style.all {
    if text.cut_text(style.turnstile) is (before, some(after)) { return (before, after) }
  }

  none
}
