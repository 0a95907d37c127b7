// The ship's ports, and the figures for the chosen one.
import ./desk
import ./look { color_of, stage_at }
import ./reports_view { Report, open_report }

pub view Ports() {
  <div class="ports" role="group" aria-label="Port order">
    for call in desk.plan.calls key call.index {
      <button
        class="plain"
        aria-label="At {call.place.name}"
        aria-pressed={call.index == desk.call.index}
        data-color={color_of(desk.plan, call.index)}
        data-stage={stage_at(call.index, desk.call.index).name}
        on.click={desk.go_to_call(call.index)}
      >
        <span class="code">{call.place.code}</span>
        <b>{call.place.name}</b>
        <small>
          "{call.digs.size.with_commas()} off" if call.index == 0 { ", now" }
        </small>
      </button>
    }
  </div>
  if desk.call.index > 0 {
    <p class="ahead">
      "Looking ahead to {desk.call.place.name}, if nothing new is loaded and each reloaded box goes back in its slot."
    </p>
  }
}

pub view Figures() {
  (call, plan) = (desk.call, desk.plan)

  <div class="figures">
    <Figure
      count={call.digs.size}
      name="Coming off"
      hint="at {call.place.name}"
      report={:discharges}
    />
    <Figure
      count={call.buried_count()}
      name="Buried"
      hint="under later cargo"
      report={:discharges}
    />
    <Figure
      count={call.extra_moves.size}
      name={if call.extra_moves.size == 1 { "Extra move" } else { "Extra moves" }}
      hint="to lift and reload"
      report={:extra_moves}
    />
    <Figure
      count={plan.unsupported_count()}
      name="Unsupported"
      hint="on arrival"
      report={:problems}
    />
    <Figure
      count={plan.double_booked_count()}
      name="Double-booked"
      hint="on arrival"
      report={:problems}
    />
    if not plan.stow.covers.all.is_empty() {
      <Figure
        count={call.covers_to_open.size}
        name={if call.covers_to_open.size == 1 { "Cover to open" } else { "Covers to open" }}
        hint="at {call.place.name}"
        report={:discharges}
      />
    }
  </div>
}

// Each figure leads to the list of the boxes that it's about.
view Figure(count: Int, name: Str, hint: Str, report: Report) {
  <button
    class="plain"
    class.alarming={report is :problems and count > 0}
    on.click={open_report(report)}
  >
    <b class="count">{count.with_commas()}</b>
    <span>" {name} " <small>{hint}</small></span>
  </button>
}
