// The controls under the paper, most of which act on the selection.
import icons { Icon }
import widgets/range_slider { Range }
import ../rules/ink { Span }
import ../rules/sheet { Part }
import ../state/desk
import ../state/marking

pub view LabelButtons() {
  <div class="label-buttons" role="group" aria-label="Label the writing">
    for part in Part.all {
      <KeyButton
        label={part.title}
        shortcut={part.title.first_bytes(1)}
        disabled={not marking.can_label}
        on.click={marking.label_selection(part)}
      >
        <i class="part-{part.name}"></i>
      </KeyButton>
    }
    <KeyButton
      label="Word gap"
      shortcut="G"
      disabled={not marking.can_mark_gap}
      on.click={marking.mark_word_gap()}
    >
      <i class="part-gap"></i>
    </KeyButton>
    <KeyButton
      label="Match this space"
      shortcut="M"
      aria-pressed={marking.is_matched_selected}
      disabled={marking.selected_space is none}
      on.click={marking.match_selected_space()}
    >
      <i class="part-matched"></i>
    </KeyButton>
    <KeyButton
      label="Remove label"
      shortcut="X"
      disabled={not marking.can_remove}
      on.click={marking.remove_selected_mark()}
    >
      <Icon name={icons.eraser}/>
    </KeyButton>
    <KeyButton
      label="Carry labels over"
      shortcut="C"
      disabled={desk.earlier_try is none}
      on.click={marking.carry_labels_over()}
    >
      <Icon name={icons.copy_plus}/>
    </KeyButton>
  </div>
  <div class="select-buttons" role="group" aria-label="Move the selection">
    <KeyButton
      label="Previous portion"
      shortcut="P"
      class="ghost"
      on.click={marking.select_portion_beside(false)}
    >
      <Icon name={icons.chevron_left}/>
    </KeyButton>
    <KeyButton
      label="Next portion"
      shortcut="N"
      class="ghost"
      on.click={marking.select_portion_beside(true)}
    >
      <Icon name={icons.chevron_right}/>
    </KeyButton>
    <KeyButton
      label="Previous space"
      shortcut="Shift+P"
      class="ghost"
      on.click={marking.select_place_beside(false)}
    >
      <Icon name={icons.chevrons_left}/>
    </KeyButton>
    <KeyButton
      label="Next space"
      shortcut="Shift+N"
      class="ghost"
      on.click={marking.select_place_beside(true)}
    >
      <Icon name={icons.chevrons_right}/>
    </KeyButton>
    if marking.selected_span is some(span) { <Trimmer key={span.stroke} span={span}/> }
  </div>
}

view KeyButton(label: Str, shortcut: Str, children: view(), ...button) {
  <button aria-label={label} aria-keyshortcuts={shortcut} ...>
    children() {label} <kbd>{shortcut}</kbd>
  </button>
}

// Moves either end of the selection along its stroke, a point at a time.
view Trimmer(span: Span) {
  var ends = Range { low: span.first, high: span.last }

  task follow_selection {
    restart on span

    @ends = Range { low: span.first, high: span.last }
  }

  stroke = desk.sheet.strokes.get(span.stroke) else return

  <div
    class="trimmer"
    on.input={marking.select(:ink(Span.between(span.stroke, @ends.low, @ends.high)))}
  >
    "Trim"
    <range_slider.Slider
      aria-label="Trim the selection"
      low_label="First point"
      high_label="Last point"
      max={stroke.points.size - 1}
      value={edit @ends}
    />
  </div>
}
