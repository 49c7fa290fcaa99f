// The channels' charts, one above another on the flight's clock.
import ../drawing/axis { Axis }
import ../drawing/plot { Mode }
import ../rules/assessment { Outcome }
import ../rules/recording { Recording }
import ./chart { Chart }

pub view Charts(outcomes: [Outcome], flight: Recording, simulator: Recording) {
  var mode = Mode.traces

  live times = Axis { low: F64(flight.start), high: F64(flight.end) }

  <section class="charts panel" aria-label="Charts">
    <header>
      <Legend/>
      <div class="segmented" role="group" aria-label="What to draw">
        for choice in Mode.all {
          <button class="small" aria-pressed={@mode == choice} on.click={@mode = choice}>
            {choice.label}
          </button>
        }
      </div>
    </header>
    for outcome in outcomes {
      <Chart outcome={outcome} simulator={simulator} times={@times} mode={@mode}/>
    }
  </section>
}

view Legend() {
  <ul class="legend">
    <li><i class="key-flight"></i>"Flight"</li>
    <li><i class="key-simulator"></i>"Simulator"</li>
    <li><i class="key-band"></i>"Tolerance"</li>
    <li><i class="key-departs"></i>"Departure"</li>
    <li><i class="key-gap"></i>"Gap"</li>
  </ul>
}
