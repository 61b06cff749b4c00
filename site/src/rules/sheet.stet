// A sheet holds the assistant's writing and, apart from it, the calligrapher's marks. A mark only
// refers to the writing, which is sealed for good when it's handed over or first marked.
import json { Json }
import ./ink { Span, Stroke, X }
import ./midline { Place }
import ./ruling { Aim, Line, Standard }

pub table Part | title: Str {
  stem         | "Stem"
  oval         | "Oval"
  join         | "Join"
}

pub Part is Json

// A join has no height, so it has no guides to aim for.
pub data Label is Json { span: Span, part: Part, aim: Aim = Aim {} }
  where span.first < span.last and (part != :join or (aim.top is none and aim.foot is none))

// A place on a line's midline where one word ends and the next begins.
pub data GapMark is Json { line: Line, x: X }

// The place has to be on the paper.
pub fn GapMark.at(place: Place) -> GapMark { GapMark { line: place.line, x: place.x } }

pub fn GapMark.place(self) -> Place { Place { line: @line, x: @x } }

pub data Remark is Json { key id: Text, span: Span, text: Text }

// The space that the others should match, given by the portions that were labelled on its two
// sides.
pub data ChosenSpace is Json { line: Line, left: Span, right: Span }

pub data Marks {
  labels: List<Label> = [],
  gaps: List<GapMark> = [],
  remarks: List<Remark> = [],
  chosen_space: ChosenSpace? = none,
}

// The first version let a file bring in labels that clash and remarks that share an id. Such a
// sheet may be in someone's browser, so it's mended as it's read, and not lost.
pub Marks is Json {
  version = 2

  fn upgrade(take old: MarksV1) -> Marks {
    var marks = Marks { gaps: old.gaps }
    for label in old.labels {
      marks.labels.retain(other => not other.span.clashes_with(label.span))
      marks.labels.push(label)
    }

    for position, remark in old.remarks {
      marks.remarks.push(Remark { ..remark, id: "{position}" })
    }

    marks
  }
}

data MarksV1 { labels: List<Label> = [], gaps: List<GapMark> = [], remarks: List<Remark> = [] }
pub MarksV1 is Json

fn Marks.fit(self, strokes: [Stroke]) -> Bool {
  @labels.all(label => label.span.fits(strokes))
    and @remarks.all(remark => remark.span.fits(strokes))
    and is_on_ink(@chosen_space, strokes)
}

fn is_on_ink(chosen: ChosenSpace?, strokes: [Stroke]) -> Bool {
  space = chosen else return true
  space.left.fits(strokes) and space.right.fits(strokes)
}

// No ink is labelled twice, and no two remarks share an id.
fn Marks.are_distinct(self) -> Bool {
  are_labels_apart = every later, label in @labels {
    every earlier in 0..later { not @labels[earlier].span.clashes_with(label.span) }
  }

  are_labels_apart and every later, remark in @remarks {
    every earlier in 0..later { @remarks[earlier].id != remark.id }
  }
}

// The label that's on just this portion.
pub fn Marks.label_on(self, span: Span) -> Label? {
  @labels.first_where(label => label.span == span)
}

pub fn Marks.has_label_over(self, span: Span) -> Bool {
  @labels.any(label => label.span.clashes_with(span))
}

pub type Sheet {
  pub readonly strokes: List<Stroke>,
  pub readonly is_sealed: Bool,
  pub readonly marks: Marks,
  pub standard: Standard,
}
  // Every label, remark and chosen space is on points that exist, and those can no longer change.
  claim @marks.fit(@strokes)
  claim @is_sealed or (@marks.labels.is_empty() and @marks.remarks.is_empty())
  claim @is_sealed or @marks.chosen_space is none
  // No stem counts twice, and an id means just one remark.
  claim @marks.are_distinct()
  // The original writing is never altered, by these methods or by any that's added later.
  claim every method {
    if old @is_sealed { @is_sealed and @strokes == old @strokes }
  }
  // Each remark stays on its chosen points. The two exceptions say just which remarks they leave.
  claim every method except [remove_remark, restore] {
    every i, before in old @marks.remarks {
      i < @marks.remarks.size
        and @marks.remarks[i].id == before.id
        and @marks.remarks[i].span == before.span
    }
  }

pub Sheet is Json

pub fn Sheet.new(standard: Standard = Standard {}) -> Sheet {
  Sheet { strokes: [], is_sealed: false, marks: Marks {}, standard }
}

// A sheet whose writing is already finished.
pub fn Sheet.sealed(take strokes: List<Stroke>, standard: Standard = Standard {}) -> Sheet {
  Sheet { strokes, is_sealed: true, marks: Marks {}, standard }
}

pub fn Sheet.write(edit self, stroke: Stroke) {
  claim if not old @is_sealed { not @is_sealed and @strokes == old @strokes + [stroke] }

  if not @is_sealed { @strokes.push(stroke) }
}

pub fn Sheet.take_back_stroke(edit self) {
  claim if not old @is_sealed { @strokes == (old @strokes)[..max(0, old @strokes.size - 1)] }

  if not @is_sealed { @strokes.pop() }
}

pub fn Sheet.hand_over(edit self) {
  claim @is_sealed and @strokes == old @strokes

  @is_sealed = true
}

// The new label takes the place of any that it clashes with, so a stem never counts twice.
pub fn Sheet.label(edit self, label: Label) {
  require label.span.fits(@strokes)
  claim @marks.labels
    == (old @marks.labels).filter(other => not other.span.clashes_with(label.span)) + [label]
  claim @marks.remarks == old @marks.remarks

  @unlabel(label.span)
  @is_sealed = true
  @marks.labels.push(label)
}

// Unlike `label`, this leaves out any that's on ink that's already labelled.
pub fn Sheet.add_labels(edit self, labels: [Label]) {
  require labels.all(label => label.span.fits(@strokes))
  claim labels.all(label => @marks.has_label_over(label.span))
  claim (old @marks.labels).all(label => @marks.labels.has(label))
  claim @marks.labels.all(label => (old @marks.labels).has(label) or labels.has(label))
  claim @marks.remarks == old @marks.remarks

  for label in labels {
    if @marks.has_label_over(label.span) { continue }
    @is_sealed = true
    @marks.labels.push(label)
  }
}

// Chooses the guides of the stem or oval that's on just this portion.
pub fn Sheet.aim(edit self, span: Span, aim: Aim) {
  claim @marks.labels.size == old @marks.labels.size
  claim every i, before in old @marks.labels {
    now = @marks.labels[i]
    now.span == before.span
      and now.part == before.part
      and now.aim == if before.span == span and before.part != :join { aim } else { before.aim }
  }

  claim @marks.remarks == old @marks.remarks

  position = @marks.labels.find_where(label => label.span == span) else return
  if @marks.labels[position].part != :join { @marks.labels[position].aim = aim }
}

pub fn Sheet.unlabel(edit self, span: Span) {
  claim @marks.labels == (old @marks.labels).filter(label => not label.span.clashes_with(span))
  claim @marks.remarks == old @marks.remarks

  @marks.labels.retain(label => not label.span.clashes_with(span))
}

pub fn Sheet.mark_gap(edit self, gap: GapMark) {
  claim @marks.gaps.has(gap)
  claim @marks.remarks == old @marks.remarks

  @is_sealed = true
  if not @marks.gaps.has(gap) { @marks.gaps.push(gap) }
}

pub fn Sheet.unmark_gap(edit self, gap: GapMark) {
  claim not @marks.gaps.has(gap)
  claim @marks.remarks == old @marks.remarks

  @marks.gaps.retain(other => other != gap)
}

pub fn Sheet.choose_space(edit self, chosen: ChosenSpace?) {
  require is_on_ink(chosen, @strokes)
  claim @marks == Marks { ..old @marks, chosen_space: chosen }

  @is_sealed = true
  @marks.chosen_space = chosen
}

pub fn Sheet.add_remark(edit self, remark: Remark) {
  require remark.span.fits(@strokes), @marks.remarks.all(other => other.id != remark.id)
  claim @marks.remarks == old @marks.remarks + [remark]

  @is_sealed = true
  @marks.remarks.push(remark)
}

pub fn Sheet.reword_remark(edit self, id: Str, text: Str) {
  claim @marks.remarks.size == old @marks.remarks.size
  claim every i, before in old @marks.remarks {
    @marks.remarks[i].id == before.id
      and @marks.remarks[i].span == before.span
      and @marks.remarks[i].text == if before.id == id { text } else { before.text }
  }

  position = @marks.remarks.find_where(remark => remark.id == id) else return
  @marks.remarks[position].text = text
}

pub fn Sheet.remove_remark(edit self, id: Str) {
  claim @marks.remarks == (old @marks.remarks).filter(remark => remark.id != id)

  // Removing one remark never costs her another.
  claim @marks.remarks.size >= old @marks.remarks.size - 1

  @marks.remarks.retain(remark => remark.id != id)
}

// Puts back the marks of an earlier moment, for Undo and Redo.
pub fn Sheet.restore(edit self, marks: Marks) {
  require marks.fit(@strokes), marks.are_distinct()
  require every now in @marks.remarks {
    every earlier in marks.remarks { earlier.id != now.id or earlier.span == now.span }
  }

  claim @marks == marks

  @is_sealed = true
  @marks = marks
}
