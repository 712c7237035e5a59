// Packs the pieces of a tree together, in a way that reads back as the same tree.
//
// Each premise slides left until one of its lines comes near its neighbors', so a wide branch can
// hang over a short one.
import ./page { width_of }

// One more space than the reader needs, so that a person can tell premises apart at a glance.
const gap = page.gap + 1

// Columns can be negative, since a drawing grows to both sides of its first statement.
data Cell { column: Int, text: Text }

// No other branch may use the columns from `start` to `end`.
data Line { cells: List<Cell>, start: Int, end: Int }

// The first line is the one at the bottom.
pub type Drawing { lines: Deque<Line>, start: Int, end: Int }

// What a step adds under its premises. The bar is made by repeating `dash`, and the drawing's width
// includes `room_after` columns after the conclusion.
pub data Foot { dash: Str, edge: Text, conclusion: Text, room_after: Int }

// Where the parts of a step go. `shifts` says how far each premise moves.
data Plan { shifts: List<Int>, bar: Line, conclusion: Line, start: Int, end: Int }

pub fn leaf(text: Str) -> Drawing {
  end = width_of(text)

  // The line above stays empty, or a neighbor's bar there would take this for its conclusion.
  clearance = Line { cells: [], start: 0, end }
  Drawing { lines: Deque.of([line_at(0, text), clearance]), start: 0, end }
}

pub fn step(take premises: List<Drawing>, foot: Foot) -> Drawing {
  placed = plan(premises, foot)
  var whole = Drawing { lines: Deque(), start: placed.start, end: placed.end }
  for index, premise in take premises {
    // The first premise never moves, so a tall proof isn't copied again at each step.
    if index == 0 {
      whole.lines = take premise.lines
    } else {
      whole.add_beside(premise, placed.shifts[index])
    }
  }

  whole.lines.push_front(placed.bar)
  whole.lines.push_front(placed.conclusion)
  whole
}

// Returns the width that `step` would give, without the work of moving the premises.
pub fn step_width(premises: [Drawing], foot: Foot) -> Int {
  placed = plan(premises, foot)
  placed.end - placed.start
}

pub fn Drawing.width(self) -> Int { @end - @start }

// Writes in the room that the step's Foot left.
pub fn Drawing.add_to_conclusion(edit self, text: Str) { @lines[0].cells[0].text.add(text) }

pub fn Drawing.text(self) -> Text {
  var out = ""
  for index in reverse 0..@lines.size {
    var column = @start
    for cell in @lines[index].cells {
      out.add(" ".repeat(cell.column - column))
      out.add(cell.text)
      column = cell.column + width_of(cell.text)
    }

    if not out.is_empty() { out.add("\n") }
  }

  out
}

// The bar is just wide enough for both the premises and the conclusion, and is centered on each.
fn plan(premises: [Drawing], foot: Foot) -> Plan {
  var shifts = List<Int>()
  for index, premise in premises {
    shifts.push(if index == 0 { 0 } else { distance(premises[..index], shifts, premise) })
  }

  var start = 0, end = 0
  if premises.last() is some(last) {
    start = premises[0].lines[0].start
    end = last.lines[0].end + shifts[premises.size - 1]
  }

  conclusion_width = width_of(foot.conclusion)
  bar_width = max(max(end - start, conclusion_width), page.min_bar_width)
  bar_start = start - (bar_width - (end - start)) / 2
  bar = line_at(bar_start, "{foot.dash.repeat(bar_width)} {foot.edge}")
  conclusion = line_at(bar_start + (bar_width - conclusion_width) / 2, foot.conclusion)

  var left = bar.start, right = max(bar.end, conclusion.end + foot.room_after)
  for index, premise in premises {
    left = min(left, premise.start + shifts[index])
    right = max(right, premise.end + shifts[index])
  }

  Plan { shifts, bar, conclusion, start: left, end: right }
}

// Returns how far `right` has to move to be clear of the drawings on its left, once they have moved
// by `shifts`. On each line, only the nearest one that has that line can be in the way.
fn distance(lefts: [Drawing], shifts: [Int], right: Drawing) -> Int {
  var needed = Int.min_value(), cleared = 0
  for index, left in reverse lefts {
    while cleared < min(left.lines.size, right.lines.size) {
      end = left.lines[cleared].end + shifts[index]
      needed = max(needed, end + gap - right.lines[cleared].start)
      cleared += 1
    }

    if cleared == right.lines.size { break }
  }

  needed
}

fn line_at(column: Int, text: Str) -> Line {
  Line { cells: [Cell { column, text }], start: column, end: column + width_of(text) }
}

fn Drawing.add_beside(edit self, other: Drawing, shift: Int) {
  for index, line in other.lines {
    if index == @lines.size {
      @lines.push_back(Line { cells: [], start: line.start + shift, end: line.end + shift })
    }

    edit joined = @lines[index]
    joined.end = line.end + shift
    for cell in line.cells {
      joined.cells.push(Cell { ..cell, column: cell.column + shift })
    }
  }
}
