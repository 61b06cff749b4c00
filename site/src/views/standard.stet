// The controls for what the writing is held to.
import ../drawing/wording { degrees, millimetres }
import ../rules/ruling { Standard, Strictness }
import ../state/desk

pub table Hand | title: Str    | slant_degrees: Int {
  spencerian   | "Spencerian"  | 52
  copperplate  | "Copperplate" | 55
  italic       | "Italic"      | 83
  upright      | "Upright"     | 90
}

pub view SlantControls() {
  live standard = desk.sheet.standard

  fn set_slant(slant_degrees: Int) { desk.set_standard(Standard { ..@standard, slant_degrees }) }

  <label>
    <span class="with-value">"Slant to aim for" <b>"{@standard.slant_degrees}°"</b></span>
    <input
      type="range"
      aria-label="Slant to aim for"
      min="45"
      max="95"
      value={@standard.slant_degrees}
      on.input={set_slant(value)}
    />
  </label>
  <div class="segmented" role="group" aria-label="Usual slants">
    for hand in Hand.all {
      <button
        aria-pressed={hand.slant_degrees == @standard.slant_degrees}
        on.click={set_slant(hand.slant_degrees)}
      >
        {hand.title}
      </button>
    }
  </div>
}

pub view StrictnessControls() {
  live standard = desk.sheet.standard
  live allowed = @standard.strictness

  <div class="segmented" role="group" aria-label="Strictness">
    for strictness in Strictness.all {
      <button
        aria-pressed={strictness == @allowed}
        on.click={desk.set_standard(Standard { ..@standard, strictness })}
      >
        {strictness.title}
      </button>
    }
  </div>
  <small class="muted">
    "This allows {degrees(@allowed.slant)} of slant, {millimetres(@allowed.height)} of height "
    "and {millimetres(@allowed.spacing)} of spacing, either way."
  </small>
}
