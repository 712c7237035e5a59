// Statements built with and, or, not and implies, and how they're printed.

pub table Connective | ascii: Str | unicode: Str {
  conjunction        | "&"        | "∧"
  disjunction        | "|"        | "∨"
  implication        | "->"       | "→"
}

// In a rule, each letter is a placeholder for a formula.
pub type Formula =
  | letter(Text)
  | falsum
  | negation(Frozen<Formula>)
  | binary(Connective, Frozen<Formula>, Frozen<Formula>)

pub table Style | negation: Str | falsum: Str | turnstile: Str | dash: Str {
  ascii         | "~"           | "_|_"       | "|-"           | "-"
  unicode       | "¬"           | "⊥"         | "⊢"            | "─"
}

pub fn negation(take inner: Formula) -> Formula { :negation(Frozen.of(inner)) }

pub fn binary(connective: Connective, take left: Formula, take right: Formula) -> Formula {
  :binary(connective, Frozen.of(left), Frozen.of(right))
}

type Side = left | right

// This keeps the parentheses that textbooks keep, which is a few more than the parser needs.
table needs_parentheses(outer: Connective, inner: Connective, side: Side) -> Bool {
  :implication | :conjunction or :disjunction | _     => false
  :conjunction | :conjunction                 | :left => false
  :disjunction | :disjunction                 | :left => false
  _            | _                            | _     => true
}

pub fn Formula.show(self, style: Style) -> Text {
  var out = ""
  write(edit out, self, style, in_parentheses: false)
  out
}

fn write(edit out: Text, formula: Formula, style: Style, in_parentheses: Bool) {
  if in_parentheses { out.add("(") }
  match formula {
    :letter(name) => out.add(name)
    :falsum => out.add(style.falsum)
    :negation(inner) => {
      out.add(style.negation)
      write(edit out, inner.value, style, inner is :binary(_, _, _))
    }
    :binary(outer, left, right) => {
      write(edit out, left.value, style, is_grouped(left.value, outer, :left))
      out.add(match style {
        :ascii => " {outer.ascii} "
        :unicode => " {outer.unicode} "
      })

      write(edit out, right.value, style, is_grouped(right.value, outer, :right))
    }
  }

  if in_parentheses { out.add(")") }
}

fn is_grouped(operand: Formula, outer: Connective, side: Side) -> Bool {
  operand is :binary(inner, _, _) and needs_parentheses(outer, inner, side)
}
