// All that the page can do to a sheet once it has been begun. These are values and not closures, so
// the claims here cover every change, including any that's added later.
import ./ink { Span, Stroke }
import ./ruling { Standard }
import ./sheet { GapMark, Label, Marks, Remark, Sheet }

pub type Change =
  | write(Stroke)
  | take_back_stroke
  | hand_over
  | set_standard(Standard)
  | label(Label)
  | unlabel(Span)
  | mark_gap(GapMark)
  | unmark_gap(GapMark)
  | add_remark(Remark)
  | reword_remark(id: Text, text: Text)
  | remove_remark(id: Text)
  | restore(Marks)

// The original writing is never altered.
pub spec fn keeps_writing(was: Sheet, now: Sheet) -> Bool {
  not was.is_sealed or (now.is_sealed and now.strokes == was.strokes)
}

// Each remark stays on its chosen points, and goes only if this change says that it should.
pub spec fn keeps_remarks(was: Sheet, now: Sheet, change: Change) -> Bool {
  every before in was.marks.remarks {
    now.marks.remarks.any(after => after.id == before.id and after.span == before.span)
      or takes_away(change, before.id)
  }
}

spec fn takes_away(change: Change, id: Str) -> Bool {
  match change {
    :remove_remark(removed) => removed == id
    :restore(marks) => marks.remarks.all(remark => remark.id != id)
    else => false
  }
}

pub fn Change.apply_to(self, edit sheet: Sheet) {
  claim keeps_writing(old sheet, sheet)
  claim keeps_remarks(old sheet, sheet, self)

  // Marking a sheet leaves its ink alone, even with the mark that seals it.
  claim if self is not :write(_) | :take_back_stroke { sheet.strokes == old sheet.strokes }

  match self {
    :write(stroke) => sheet.write(stroke)
    :take_back_stroke => sheet.take_back_stroke()
    :hand_over => sheet.hand_over()
    :set_standard(standard) => sheet.standard = standard
    :label(label) => sheet.label(label)
    :unlabel(span) => sheet.unlabel(span)
    :mark_gap(gap) => sheet.mark_gap(gap)
    :unmark_gap(gap) => sheet.unmark_gap(gap)
    :add_remark(remark) => sheet.add_remark(remark)
    :reword_remark(id, text) => sheet.reword_remark(id, text)
    :remove_remark(id) => sheet.remove_remark(id)
    :restore(marks) => sheet.restore(marks)
  }
}
