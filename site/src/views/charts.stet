// The channels' charts, one above another on the flight's clock.
import icons { Icon }
import ../drawing/plot { Mode }
import ../rules/assessment { Outcome }
import ../rules/review { Fault, Subject }
import ./chart { Chart }
import ./timeline

pub view Charts(
  outcomes: [Outcome],
  times: timeline.timeline,
  faults: [Fault],
  is_preview: Bool,
  on.adjust: Subject,
  on.fault: Size,
) {
  var mode = Mode.traces

  // A hint fits beside one of the buttons that zoom out, and not both.
  live has_room = not (times.is_off_window and times.is_zoomed)

  <section id="charts" class="charts panel" aria-label="Charts">
    <header>
      <button class="small" on.click={on.adjust(:shift)}>
        <Icon name={icons.move_horizontal}/>"Shift time"
      </button>
      <p class="hint">
        if is_preview {
          <span class="badge primary">"Preview, not yet accepted"</span>
        } else if @has_room and @mode == :difference {
          <span class="wide-only">"This is the simulator's reading less the flight's."</span>
        } else if @has_room {
          <span class="wide-only">"Drag to zoom, or use ← → + −."</span>
        }
      </p>
      if times.is_off_window {
        <button class="small" on.click={times.show_judged()}>"Show the window"</button>
      }
      if times.is_zoomed {
        <button class="small" on.click={times.show_all()}>
          <Icon name={icons.zoom_out}/>"Show all"
        </button>
      }
      <div class="segmented" role="group" aria-label="What to draw">
        for choice in Mode.all {
          <button class="small" aria-pressed={@mode == choice} on.click={@mode = choice}>
            {choice.label}
          </button>
        }
      </div>
    </header>
    for outcome in outcomes {
      <Chart
        outcome={outcome}
        times={times}
        mode={@mode}
        faults={faults}
        on.fault={on.fault(outcome.index)}
        on.offset={on.adjust(:offset(outcome.index))}
      />
    }
    <Legend has_dimming={times.is_off_window}/>
  </section>
}

pub view Legend(has_dimming: Bool = false) {
  <ul class="legend">
    <li><i class="key-flight"></i>"Flight"</li>
    <li><i class="key-simulator"></i>"Simulator"</li>
    <li><i class="key-recorded"></i>"Before allowances"</li>
    <li><i class="key-band"></i>"Tolerance"</li>
    <li><i class="key-departs"></i>"Departure"</li>
    <li><i class="key-gap"></i>"Gap"</li>
    if has_dimming { <li><i class="key-dimmed"></i>"Not in the window"</li> }
  </ul>
}
