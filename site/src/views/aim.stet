// The controls for which guides the selected stem or oval was aiming for.
import ../rules/ruling { Aim, Guide, foot_guides, top_guides }
import ../state/marking

pub view AimControls(aim: Aim) {
  <GuideChoice end="Top" guides={top_guides} chosen={aim.top} on.choose={marking.aim_top(value)}/>
  <GuideChoice
    end="Foot"
    guides={foot_guides}
    chosen={aim.foot}
    on.choose={marking.aim_foot(value)}
  />
}

view GuideChoice(end: Str, guides: [Guide], chosen: Guide?, on.choose: Guide?) {
  live heading = "Its {end.lower_ascii()} was aiming for"

  <div class="aim" role="group" aria-label={@heading}>
    <span class="with-value">{@heading} <kbd>{end.first_bytes(1)}</kbd></span>
    <div class="segmented">
      for i, guide in [none] + guides.map(guide => some(guide)) key i {
        name = guide?.title else "nearest"
        <button
          aria-label="{end}: {name}"
          aria-pressed={guide == chosen}
          on.click={on.choose(guide)}
        >
          {name}
        </button>
      }
    </div>
  </div>
}
