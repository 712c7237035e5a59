// Redraws the proofs of a file, and decides for each how it's split and which tags it gets.
//
// 1. The proof is drafted on trial with the usual split. If that's too wide, and a trial with the
//    narrow split fits, the narrow one is chosen instead.
// 2. It's drawn with the chosen split, and its tags are the next numbers in the report.
// 3. Those can be longer or shorter than the trial's. In the rare case that this spoils a trial
//    that fitted, it keeps the trial's tags instead, in letters, and uses up no numbers.
import ./drafts { Draft, Marks, Settings }
import ./formula { Style }
import ./proofs { Proof }

// All that differs between the two ways to split a proof. The usual one cuts it to the pen's width,
// and the narrow one as `--width 1` would. Each has its own letters, so that no tags can clash.
table Split | fixed_width: Int? | must_keep_shape: Bool | letters: Str {
  usual     | none              | true                  | "abcdefghij"
  narrow    | 1                 | false                 | "ABCDEFGHIJ"
}

// A tag's length can change a draft. So each split's trials count their own tags, as if every proof
// in the file were split that way. `next` is for the first proof whose tags aren't counted yet.
type Trials { split: Split, next: Settings, skipped: List<(Proof, Marks)> = [] }

data Trial { split: Split, settings: Settings, draft: Draft }

// One pen draws all the proofs of a file, so that no two branches get the same tag. `last_number`
// is that of the last tag that was printed in digits.
pub type Pen { width: Int, usual: Trials, narrow: Trials, last_number: Int = 0 }

pub fn Pen.new(style: Style, width: Int) -> Pen {
  Pen { width, usual: Trials(:usual, style, width), narrow: Trials(:narrow, style, width) }
}

pub fn Pen.redraw(edit self, tree: Proof, marks: Marks) -> Text {
  trial = @choose_split(tree, marks)

  // In most files, the trial has the next numbers already.
  if trial.settings.tags_before == @last_number { return @use_numbers(trial.draft) }

  numbered = Draft(tree, marks, Settings { ..trial.settings, tags_before: @last_number })
  if not trial.is_spoiled_in(numbered, @width) { return @use_numbers(numbered) }
  Draft(tree, marks, Settings { ..trial.settings, digits: trial.split.letters }).text()
}

fn Pen.choose_split(edit self, tree: Proof, marks: Marks) -> Trial {
  usual = @usual.run(tree, marks)
  if usual.draft.fits(@width) {
    @narrow.skip(tree, marks)
    return usual
  }

  narrow = @narrow.run(tree, marks)
  if narrow.draft.fits(@width) { narrow } else { usual }
}

fn Pen.use_numbers(edit self, numbered: Draft) -> Text {
  @last_number += numbered.tag_count()
  numbered.text()
}

// A trial that was too wide has nothing to lose.
fn Trial.is_spoiled_in(self, numbered: Draft, width: Int) -> Bool {
  is_reshaped = @split.must_keep_shape and not numbered.has_shape_of(@draft)
  (is_reshaped or not numbered.fits(width)) and @draft.fits(width)
}

fn Trials.new(split: Split, style: Style, width: Int) -> Trials {
  Trials { split, next: Settings { style, width: split.fixed_width else width } }
}

// Most files need no narrow trial, so a skipped proof's tags are only counted if a later one does.
fn Trials.skip(edit self, tree: Proof, marks: Marks) { @skipped.push((tree, marks)) }

fn Trials.run(edit self, tree: Proof, marks: Marks) -> Trial {
  for (earlier, its_marks) in replace(edit @skipped, []) {
    @next.tags_before += Draft(earlier, its_marks, @next).tag_count()
  }

  trial = Trial { split: @split, settings: @next, draft: Draft(tree, marks, @next) }
  @next.tags_before += trial.draft.tag_count()
  trial
}
