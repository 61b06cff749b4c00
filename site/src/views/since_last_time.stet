// Whether the assistant took the corrections on her earlier try.
import ../drawing/wording { millimetres, share_good, verdict }
import ../rules/comparison { Comparison, FollowUp, Outcome }
import ../rules/critique { Measure, Reading }
import ../rules/ghost { ghost }
import ../rules/sheet { Sheet }
import ../state/desk
import ../state/portfolio
import ./marked_paper { Loupe }

pub view SinceLastTime(comparison: Comparison) {
  name = portfolio.earlier_entry?.name() else return

  <section id="since">
    <h2>"Since last time"</h2>
    <p>"Compared with “{name}”, by this sheet's slant and strictness."</p>
    if desk.matched is some(space) {
      <p>
        "Both tries are held to the {millimetres(space.width())} space that you chose on this one."
      </p>
    }
    <ul class="measures">
      for measure in Measure.all {
        was = comparison.earlier_readings.filter(reading => reading.measure() == measure)
        now = desk.readings.filter(reading => reading.measure() == measure)
        <li>"{measure.title}: {share_good(was)} good, now {share_good(now)}"</li>
      }
    </ul>
    if comparison.earlier_readings.is_empty() {
      <p>"Nothing was measured on that try, as it has no labelled stems or ovals."</p>
    } else if comparison.follow_ups.is_empty() {
      <p>"That try had no departures to put right."</p>
    } else {
      <ol class="follow-ups">
        for rank, follow_up in comparison.follow_ups key rank {
          <FollowUpRow follow_up={follow_up} comparison={comparison}/>
        }
      </ol>
    }
  </section>
}

view FollowUpRow(follow_up: FollowUp, comparison: Comparison) {
  <li>
    <CloseUp
      caption="Then"
      sheet={comparison.earlier}
      readings={comparison.earlier_readings}
      label={follow_up.was.label}
      reading={follow_up.was}
    />
    if follow_up.counterpart is some(label) {
      <CloseUp
        caption="Now"
        sheet={desk.sheet}
        readings={desk.readings}
        label={label}
        reading={follow_up.now}
      />
    }
    <div>
      <b>{verdict(follow_up.was)}</b>
      <span class="badge {tone(follow_up.outcome)}">{follow_up.outcome.title}</span>
      if follow_up.now is some(now) and now.departs() { <small>"now {verdict(now)}"</small> }
    </div>
  </li>
}

table tone(outcome: Outcome) -> Literal {
  :not_compared => "muted"
  :put_right    => "success"
  :better       => "warning"
  :no_better    => "danger"
}

view CloseUp(caption: Str, sheet: Sheet, readings: [Reading], label: Size, reading: Reading?) {
  live departs = reading is some(found) and found.departs()

  <figure class.departure={@departs} class.unmeasured={reading is none}>
    <Loupe
      sheet={sheet}
      points={sheet.marks.labels[label].span.points(sheet.strokes)}
      ghost={if @departs { ghost(sheet, readings, label) } else { [] }}
      space={reading?.space()}
    />
    <figcaption>{caption}</figcaption>
  </figure>
}
