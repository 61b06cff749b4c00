// The keyboard's shortcuts. A whole sheet can be labelled with them.
import widgets/shortcuts { Command }
import ../rules/sheet { Part }
import ./desk { Step }
import ./marking

type Action =
  | label(Part)
  | aim_top
  | aim_foot
  | gap
  | match_space
  | remove
  | carry_over
  | next
  | previous
  | next_space
  | previous_space
  | remark
  | deselect
  | undo
  | redo
  | take_back
  | put_back

var listener = shortcuts.Listener()

pub fn press(event: KeyEvent) {
  match @listener.press(event, commands(desk.step)) else return {
    :label(part) => marking.label_selection(part)
    :aim_top => marking.aim_top_further()
    :aim_foot => marking.aim_foot_further()
    :gap => marking.mark_word_gap()
    :match_space => marking.match_selected_space()
    :remove => marking.remove_selected_mark()
    :carry_over => marking.carry_labels_over()
    :next => marking.select_portion_beside(true)
    :previous => marking.select_portion_beside(false)
    :next_space => marking.select_place_beside(true)
    :previous_space => marking.select_place_beside(false)
    :remark => Window.focus("remark")
    :deselect => marking.select(none)
    :undo => marking.step_back()
    :redo => marking.step_forward()
    :take_back => desk.take_back_stroke()
    :put_back => desk.put_back_stroke()
  }
}

table commands(step: Step) -> List<Command<Action>> {
  :write    => writing
  :label    => labelling + undoing
  :critique => undoing
}

const writing: List<Command<Action>> = [
  Command { id: :take_back, label: "Take back a stroke", keys: "mod+z" },
  Command { id: :put_back, label: "Put it back", keys: "mod+shift+z" },
]

const labelling: List<Command<Action>> = [
  Command { id: :label(:stem), label: "Stem", keys: "s" },
  Command { id: :label(:oval), label: "Oval", keys: "o" },
  Command { id: :label(:join), label: "Join", keys: "j" },
  Command { id: :aim_top, label: "Next guide for its top", keys: "t" },
  Command { id: :aim_foot, label: "Next guide for its foot", keys: "f" },
  Command { id: :gap, label: "Word gap", keys: "g" },
  Command { id: :match_space, label: "Match this space", keys: "m" },
  Command { id: :remove, label: "Remove label", keys: "x" },
  Command { id: :carry_over, label: "Carry labels over", keys: "c" },
  Command { id: :next, label: "Next portion", keys: "n" },
  Command { id: :previous, label: "Previous portion", keys: "p" },
  Command { id: :next_space, label: "Next space", keys: "shift+n" },
  Command { id: :previous_space, label: "Previous space", keys: "shift+p" },
  Command { id: :remark, label: "Write a remark", keys: "r" },
  Command { id: :deselect, label: "Select nothing", keys: "escape" },
]

const undoing: List<Command<Action>> = [
  Command { id: :undo, label: "Undo", keys: "mod+z" },
  Command { id: :redo, label: "Redo", keys: "mod+shift+z" },
]
