// Slant, height and rhythm at a glance. Each chart has a line for every reading, over a tinted area
// that shows what's allowed.
import ../drawing/wording { degrees, millimetres, share_good }
import ../rules/critique { Measure, Reading }
import ../rules/ruling { degree }
import ../rules/spacing { median }
import ../state/desk

pub view Gauges() {
  <div class="gauges">
    for measure in Measure.all {
      <Gauge
        measure={measure}
        readings={desk.readings.filter(reading => reading.measure() == measure)}
      />
    }
  </div>
}

view Gauge(measure: Measure, readings: [Reading]) {
  <section>
    <div>
      <h2>{measure.title}</h2>
      if readings.is_empty() {
        <small>{what_to_label(measure)}</small>
      } else {
        <b>"{share_good(readings)} good"</b>
        if measure == :rhythm and desk.matched is some(space) {
          <small>"Matching {millimetres(space.width())}"</small>
        } else {
          <small>{usual(measure, median(readings.map(reading => reading.amount())))}</small>
        }
      }
    </div>
    if readings.first() is some(first) {
      <svg viewBox="0 0 120 80" aria-hidden="true">
        if measure == :slant {
          <Fan readings={readings} allowed={first.allowed}/>
        } else {
          <Comb readings={readings}/>
        }
      </svg>
    }
  </section>
}

table what_to_label(measure: Measure) -> Str {
  :slant  => "Label a stem to measure it."
  :height => "Label a stem or an oval to measure it."
  :rhythm => "Label neighbouring stems or ovals, and any join between them."
}

table usual(measure: Measure, amount: Int) -> Text {
  :slant  | _ => "Usually {degrees(amount)}"
  :height | _ => "Usually {millimetres(amount)} off"
  :rhythm | _ => "Usually {millimetres(amount)}"
}

// Every stem, stood on one spot.
view Fan(readings: [Reading], allowed: Int) {
  live aim = desk.sheet.standard.slant()

  <g transform="translate(44 78)">
    <path class="allowed" d="M0 0L{ray(@aim - allowed, 90.0)}L{ray(@aim + allowed, 90.0)}Z"/>
    for i, reading in readings key i {
      <path class="tick" class.departs={reading.departs()} d="M0 0L{ray(reading.amount(), 74.0)}"/>
    }
  </g>
}

fn ray(angle: Int, length: F64) -> Text {
  radians = (F64(angle) / F64(degree)).to_radians()
  "{(length * radians.cos()).to_fixed(1)} {(-length * radians.sin()).to_fixed(1)}"
}

// Every miss, upward if it's over and downward if it's under. What's allowed is 12 units.
view Comb(readings: [Reading]) {
  <rect class="allowed" y="28" width="120" height="24" rx="3"/>
  for i, reading in readings key i {
    x = (120.0 * (F64(i) + 0.5) / F64(readings.size)).to_fixed(1)
    drop = (-12 * reading.miss / reading.allowed).clamp(-38, 38)
    <path class="tick" class.departs={reading.departs()} d="M{x} 40v{drop}"/>
  }
}
