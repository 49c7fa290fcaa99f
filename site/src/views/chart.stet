// One channel's chart.
import icons { Icon }
import ../drawing/axis { Axis }
import ../drawing/plot { Mode, Plot }
import ../rules/assessment { Outcome }
import ../rules/recording { Recording }
import ../wording

pub view Chart(outcome: Outcome, simulator: Recording, times: Axis, mode: Mode, on.offset) {
  live channel = outcome.channel
  live shapes = plot.draw(outcome.comparison, simulator.trace(@channel.source), times, mode)
  live status = outcome.status()
  live summary = wording.summary(outcome)

  <figure class="chart">
    <figcaption>
      <h2>{@channel.name} " " <small>{@channel.unit}</small></h2>
      <span class="finding" data-status={@status}>{@summary}</span>
      <div class="tools">
        <button class="ghost small" aria-label="Offset {@channel.name}" on.click={on.offset()}>
          <Icon name={icons.move_vertical}/>"Offset"
        </button>
      </div>
    </figcaption>
    <div class="area">
      <Shapes shapes={@shapes} label="{@channel.name}: {@summary}"/>
      <TimeTicks times={times}/>
    </div>
  </figure>
}

view Shapes(shapes: Plot, label: Str) {
  for tick in shapes.ticks {
    <span class="value-tick" style.bottom="{tick.percent}%"><span>{tick.label}</span></span>
  }
  for i, shade in shapes.shades key i {
    <div
      class="shade"
      data-status={shade.status}
      style.left="{100.0 * shade.x / F64(plot.width)}%"
      style.width="{100.0 * shade.width / F64(plot.width)}%"
    ></div>
  }
  <svg
    viewBox="0 0 {plot.width} {plot.height}"
    preserveAspectRatio="none"
    role="img"
    aria-label={label}
  >
    <path class="band" d={shapes.band}/>
    <path class="recorded" d={shapes.recorded}/>
    <path class="flight" d={shapes.flight}/>
    <path class="simulator" d={shapes.simulator}/>
  </svg>
}

view TimeTicks(times: Axis) {
  for tick in times.ticks(8) {
    <span class="time-tick" style.left="{tick.percent}%"><span>"{tick.label} s"</span></span>
  }
}
