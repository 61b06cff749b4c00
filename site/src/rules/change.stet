// All that the page can do to a sheet once it has been begun. These are values and not closures, so
// the claims here cover every change, including any that's added later.
import ./ink { Span, Stroke }
import ./ruling { Aim, Standard }
import ./sheet { ChosenSpace, GapMark, Label, Marks, Part, Remark, Sheet }

pub type Change =
  | write(Stroke)
  | take_back_stroke
  | hand_over
  | set_standard(Standard)
  | label(span: Span, part: Part)
  | aim(span: Span, aim: Aim)
  | unlabel(Span)
  | mark_gap(GapMark)
  | unmark_gap(GapMark)
  | choose_space(ChosenSpace?)
  | add_remark(Remark)
  | reword_remark(id: Text, text: Text)
  | remove_remark(id: Text)
  | carry_over(labels: List<Label>, gaps: List<GapMark>)
  | restore(Marks)

// The original writing is never altered.
pub spec fn keeps_writing(was: Sheet, now: Sheet) -> Bool {
  not was.is_sealed or (now.is_sealed and now.strokes == was.strokes)
}

// Each remark stays on its chosen points, and goes only if this change says that it should.
pub spec fn keeps_remarks(was: Sheet, now: Sheet, change: Change) -> Bool {
  every before in was.marks.remarks {
    now.marks.remarks.any(after => after.id == before.id and after.span == before.span)
      or takes_away(change, before.id)
  }
}

spec fn takes_away(change: Change, id: Str) -> Bool {
  match change {
    :remove_remark(removed) => removed == id
    :restore(marks) => marks.remarks.all(remark => remark.id != id)
    else => false
  }
}

// What was asked for is on the sheet afterward.
pub spec fn takes_effect(was: Sheet, now: Sheet, change: Change) -> Bool {
  match change {
    :write(stroke) => was.is_sealed or now.strokes == was.strokes + [stroke]
    :take_back_stroke => was.is_sealed or now.strokes == was.strokes[..max(0, was.strokes.size - 1)]
    :hand_over => now.is_sealed
    :set_standard(standard) => now.standard == standard
    :label(span, part) => now.marks.labels.any(label => label.span == span and label.part == part)
    :aim(span, aim) =>
      now.marks.labels.all(label => label.span != span or label.part == :join or label.aim == aim)
    :unlabel(span) => now.marks.labels.all(label => not label.span.clashes_with(span))
    :mark_gap(gap) => now.marks.gaps.has(gap)
    :unmark_gap(gap) => not now.marks.gaps.has(gap)
    :choose_space(chosen) => now.marks.chosen_space == chosen
    :add_remark(remark) => now.marks.remarks.has(remark)
    :reword_remark(id, text) =>
      now.marks.remarks.all(remark => remark.id != id or remark.text == text)
    :remove_remark(id) => now.marks.remarks.all(remark => remark.id != id)
    :carry_over(labels, gaps) => labels.all(label => now.marks.has_label_over(label.span))
      and gaps.all(gap => now.marks.gaps.has(gap))
    :restore(marks) => now.marks == marks
  }
}

// A portion keeps its guides for as long as it's a stem or an oval, and a new one has none chosen.
spec fn keeps_aims(was: Sheet, now: Sheet) -> Bool {
  every after in now.marks.labels {
    if was.marks.labels.any(before => before.span == after.span) and after.part != :join {
      was.marks.labels.any(before => before.span == after.span and before.aim == after.aim)
    } else {
      after.aim.top is none and after.aim.foot is none
    }
  }
}

// All that was on the sheet is still there as it was, and all that's new is among these.
spec fn only_adds(was: Sheet, now: Sheet, labels: [Label], gaps: [GapMark]) -> Bool {
  now.strokes == was.strokes
    and now.standard == was.standard
    and now.marks.remarks == was.marks.remarks
    and was.marks.labels.all(label => now.marks.labels.has(label))
    and was.marks.gaps.all(gap => now.marks.gaps.has(gap))
    and now.marks.labels.all(label => was.marks.labels.has(label) or labels.has(label))
    and now.marks.gaps.all(gap => was.marks.gaps.has(gap) or gaps.has(gap))
}

pub fn Change.apply_to(self, edit sheet: Sheet) {
  claim takes_effect(old sheet, sheet, self)
  claim keeps_writing(old sheet, sheet)
  claim keeps_remarks(old sheet, sheet, self)
  claim if self is not :aim(_, _) | :carry_over(_, _) | :restore(_) { keeps_aims(old sheet, sheet) }
  claim if self is :carry_over(labels, gaps) { only_adds(old sheet, sheet, labels, gaps) }
  claim if self is :carry_over([], []) { sheet == old sheet }

  // Marking a sheet leaves its ink alone, even with the mark that seals it.
  claim if self is not :write(_) | :take_back_stroke { sheet.strokes == old sheet.strokes }

  // A gap that she has marked can't slip back into the rhythm.
  claim every gap in old sheet.marks.gaps {
    sheet.marks.gaps.has(gap) or self == :unmark_gap(gap) or self is :restore(_)
  }

  // Choosing a space changes nothing else, and nothing else but Undo or Redo changes the choice.
  claim if self is :choose_space(chosen) {
    sheet.marks == Marks { ..old sheet.marks, chosen_space: chosen }
      and sheet.standard == old sheet.standard
  }

  claim if self is not :choose_space(_) | :restore(_) {
    sheet.marks.chosen_space == old sheet.marks.chosen_space
  }

  match self {
    :write(stroke) => sheet.write(stroke)
    :take_back_stroke => sheet.take_back_stroke()
    :hand_over => sheet.hand_over()
    :set_standard(standard) => sheet.standard = standard
    :label(span, part) => {
      aim = if part == :join { none } else { sheet.marks.label_on(span)?.aim }
      sheet.label(Label { span, part, aim: aim else Aim {} })
    }
    :aim(span, aim) => sheet.aim(span, aim)
    :unlabel(span) => sheet.unlabel(span)
    :mark_gap(gap) => sheet.mark_gap(gap)
    :unmark_gap(gap) => sheet.unmark_gap(gap)
    :choose_space(chosen) => sheet.choose_space(chosen)
    :add_remark(remark) => sheet.add_remark(remark)
    :reword_remark(id, text) => sheet.reword_remark(id, text)
    :remove_remark(id) => sheet.remove_remark(id)
    :carry_over(labels, gaps) => {
      sheet.add_labels(labels)
      for gap in gaps { sheet.mark_gap(gap) }
    }
    :restore(marks) => sheet.restore(marks)
  }
}
