// What the calligrapher has selected, the marks that she puts on it, and her Undo.
import page
import extra/undo
import widgets/toasts
import ../rules/carrying { Carried }
import ../rules/change { Change }
import ../rules/ink { Span }
import ../rules/matching { choice_at }
import ../rules/midline { Place, Stretch }
import ../rules/picking { place_beside, place_of, portion_beside }
import ../rules/ruling { Aim, Guide, foot_guides, top_guides }
import ../rules/sheet { GapMark, Marks, Part, Remark }
import ./desk
import ./portfolio
import ./sitting
import ./unfinished

pub type Selection = ink(Span) | place(Place)

pub var selection: Selection? = none
var history = undo.History<Marks>.new()

// The portion that she left to go to a place on the midline, from which she steps on afterward.
var portion_left: Span? = none

pub live selected_span: Span? = if @selection is some(:ink(span))
    and span.fits(desk.sheet.strokes) {
  span
} else {
  none
}

pub live selected_place: Place? = if @selection is some(:place(place)) { place } else { none }

// The word gap that's marked at the selected place.
pub live selected_gap: GapMark? =
  desk.sheet.marks.gaps.first_where(gap => gap.place() == @selected_place)

// The letter space that the selected place is in.
pub live selected_space: Stretch? = if @selected_place is some(place) {
  desk.readings.filter_map(reading => reading.space()).first_where(space => space.holds(place))
} else {
  none
}

pub live is_matched_selected = @selected_space is some(space) and space == desk.matched

// It's none unless a stem or an oval is selected.
pub live selected_aim: Aim? = if @selected_span is some(span)
    and desk.sheet.marks.label_on(span) is some(label)
    and label.part != :join {
  label.aim
} else {
  none
}

pub live can_label = @selected_span is some(span) and span.first < span.last
pub live can_mark_gap = @selected_place is not none and @selected_gap is none

pub live can_remove = match @selection {
  some(:ink(span)) => desk.sheet.marks.has_label_over(span)
  some(:place(_)) => @selected_gap is not none
  none => false
}

pub live can_undo = @history.can_undo()
pub live can_redo = @history.can_redo()

task start_afresh {
  restart on sitting.number

  @selection = none
  @history.clear()
}

pub fn select(next: Selection?) {
  if @selected_place is none { @portion_left = @selected_span }
  @selection = next
}

pub fn select_portion_beside(is_forward: Bool) {
  from = if @selected_place is none { @selected_span } else { @portion_left }
  select(:ink(portion_beside(desk.sheet, from, is_forward) else return))
}

pub fn select_place_beside(is_forward: Bool) {
  from = if @selected_span is some(span) { place_of(desk.sheet, span) } else { @selected_place }
  select(:place(place_beside(desk.sheet, from, is_forward) else return))
}

pub fn label_selection(part: Part) {
  if @can_label and @selected_span is some(span) { change(:label(span, part)) }
}

pub fn aim_top(top: Guide?) { aim_selection(Aim { ..@selected_aim else return, top }) }
pub fn aim_foot(foot: Guide?) { aim_selection(Aim { ..@selected_aim else return, foot }) }

pub fn aim_top_further() {
  aim_top(guide_after((@selected_aim else return).top, top_guides))
}

pub fn aim_foot_further() {
  aim_foot(guide_after((@selected_aim else return).foot, foot_guides))
}

// After the last of them, it's the nearest again.
fn guide_after(chosen: Guide?, guides: [Guide]) -> Guide? {
  guides.get(if chosen is some(guide) and guides.find(guide) is some(at) { at + 1 } else { 0 })
}

fn aim_selection(aim: Aim) {
  if @selected_span is some(span) { change(:aim(span, aim)) }
}

pub fn mark_word_gap() {
  if @selected_place is some(place) { change(:mark_gap(GapMark.at(place))) }
}

pub fn match_selected_space() {
  chosen = choice_at(desk.sheet, @selected_place else return) else return
  change(:choose_space(if @is_matched_selected { none } else { chosen }))
}

pub fn remove_selected_mark() {
  if @selected_span is some(span) { change(:unlabel(span)) }
  if @selected_gap is some(gap) { change(:unmark_gap(gap)) }
}

pub fn carry_labels_over() {
  earlier = desk.earlier_try else return
  Carried { labels, gaps } = Carried.over(earlier, desk.sheet)
  toasts.show("Carried over {labels.size} of {earlier.marks.labels.size} labels.")
  change(:carry_over(labels, gaps))
}

pub fn pin_draft() {
  span = @selected_span else return
  if unfinished.remark.is_blank() { return }
  remark = Remark { id: page.uuid(), span, text: unfinished.remark.trim() }
  change(:add_remark(remark))
  unfinished.set_remark("")
}

pub fn reword_remark(id: Str, text: Str) {
  if not text.is_blank() { change(:reword_remark(id, text.trim())) }
}

pub fn remove_remark(id: Str) { change(:remove_remark(id)) }

fn change(wanted: Change) {
  before = copy desk.sheet.marks
  portfolio.change(wanted)
  if desk.sheet.marks != before { @history.record(before) }
}

pub fn step_back() {
  var marks = copy desk.sheet.marks
  if @history.undo(edit marks) { portfolio.change(:restore(marks)) }
}

pub fn step_forward() {
  var marks = copy desk.sheet.marks
  if @history.redo(edit marks) { portfolio.change(:restore(marks)) }
}
