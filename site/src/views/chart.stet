// One channel's chart.
import icons { Icon }
import ../drawing/axis { Axis }
import ../drawing/plot { Mode, Plot }
import ../rules/assessment { Outcome }
import ../rules/comparison { Comparison }
import ../rules/judged_time { JudgedTime }
import ../rules/number
import ../rules/review { Fault }
import ../wording
import ./timeline

pub view Chart(
  outcome: Outcome,
  times: timeline.timeline,
  mode: Mode,
  faults: [Fault],
  on.offset,
  on.fault,
) {
  live channel = outcome.channel
  live shapes =
    plot.draw(outcome.comparison, outcome.run, times.shown, mode, outside: outcome.outside)

  <figure class="chart">
    <figcaption>
      <Heading outcome={outcome}/>
      <div class="tools">
        <button class="ghost small" aria-label="Offset {@channel.name}" on.click={on.offset()}>
          <Icon name={icons.move_vertical}/><span class="wide-only">"Offset"</span>
        </button>
        <button class="ghost small" aria-label="Fault {@channel.name}" on.click={on.fault()}>
          <Icon name={icons.flag}/><span class="wide-only">"Fault"</span>
        </button>
      </div>
    </figcaption>
    <div
      class="area"
      role="group"
      tabindex="0"
      aria-label="{@channel.name}. The arrow keys read it, and plus and minus zoom."
      on.keydown={times.take_key(event)}
      on.blur={times.lose_focus()}
      on.pointerdown={times.press(event)}
      on.pointermove={times.point(event)}
      on.pointerup={times.release()}
      on.pointercancel={times.leave()}
      on.pointerleave={times.leave()}
    >
      <Drawing outcome={outcome} shapes={@shapes} times={times.shown} faults={faults}/>
      <Pointer times={times} compared={outcome.comparison}/>
    </div>
    if outcome.measurements.any(it => it.flight is not none) { <Figures outcome={outcome}/> }
  </figure>
}

// All that's judged, with nothing to press or point at.
pub view StillChart(outcome: Outcome, faults: [Fault]) {
  live times = plot.judged_time(outcome.comparison)
  live shapes = plot.draw(outcome.comparison, outcome.run, @times, :traces)

  <figure class="chart">
    <figcaption><Heading outcome={outcome}/></figcaption>
    <div class="area still">
      <Drawing outcome={outcome} shapes={@shapes} times={@times} faults={faults}/>
    </div>
  </figure>
}

view Heading(outcome: Outcome) {
  <h2>{outcome.channel.name} " " <small>{outcome.channel.unit}</small></h2>
  <span class="finding" data-status={outcome.status()}>{wording.summary(outcome)}</span>
}

view Figures(outcome: Outcome) {
  <ul class="figures">
    <li>"Flight / simulator:"</li>
    for it in outcome.measurements key it.metric {
      if it.status is not none {
        <li data-status={it.status}>
          "{it.metric.label} "
          <b>
            "{wording.figure(it.flight, it.metric)} / {wording.figure(it.simulator, it.metric)}"
          </b>
        </li>
      }
    }
  </ul>
}

view Drawing(outcome: Outcome, shapes: Plot, times: Axis, faults: [Fault]) {
  <Shapes shapes={shapes} label="Chart of {outcome.channel.name}"/>
  if outcome.comparison.judged.is_window {
    <Dimming window={outcome.comparison.judged} times={times}/>
  }
  <TimeTicks times={times}/>
  for i, fault in faults key i {
    if fault.channel == outcome.channel.name { <FaultBar fault={fault} times={times}/> }
  }
}

view Shapes(shapes: Plot, label: Str) {
  for tick in shapes.ticks {
    <span class="value-tick" style.bottom="{tick.percent}%"><span>{tick.label}</span></span>
  }
  for i, shade in shapes.shades key i {
    <div
      class="shade"
      data-status={shade.status}
      style.left="{100.0 * shade.x / F64(plot.width)}%"
      style.width="{100.0 * shade.width / F64(plot.width)}%"
    ></div>
  }
  <svg
    viewBox="0 0 {plot.width} {plot.height}"
    preserveAspectRatio="none"
    role="img"
    aria-label={label}
  >
    <path class="band" d={shapes.band}/>
    <path class="recorded" d={shapes.recorded}/>
    <path class="simulator" d={shapes.simulator}/>
    <path class="flight" d={shapes.flight}/>
  </svg>
}

view Dimming(window: JudgedTime, times: Axis) {
  before = min(1.0, times.share(F64(window.from)))
  after = min(1.0, 1.0 - times.share(F64(window.to)))

  if before > 0.0 {
    <div class="dimmed" style.left="0" style.width="{100.0 * before}%"></div>
  }
  if after > 0.0 {
    <div class="dimmed" style.right="0" style.width="{100.0 * after}%"></div>
  }
}

// The least width of a chart of each size, in digits. The style sheet tells which size a chart is,
// since a page isn't drawn again when it's printed.
table ChartSize | room: F64 {
  tiny          | 22.0
  small         | 34.0
  medium        | 48.0
  large         | 68.0
  wide          | 96.0
}

view TimeTicks(times: Axis) {
  live ticks = times.ticks(8)

  for tick in @ticks {
    crowded = ChartSize.all.filter(size => not axis.labeled(@ticks, size.room).has(tick))
    <span class="time-tick" style.--percent="{tick.percent}">
      <span data-crowded={crowded.map(size => size.name).join(" ")}>"{tick.label} s"</span>
    </span>
  }
}

view FaultBar(fault: Fault, times: Axis) {
  left = max(0.0, times.share(F64(fault.from)))
  right = min(1.0, times.share(F64(fault.to)))

  if left < right {
    <div class="fault" style.left="{100.0 * left}%" style.width="{100.0 * (right - left)}%">
      {fault.note}
    </div>
  }
}

view Pointer(times: timeline.timeline, compared: Comparison) {
  if times.selection is some(stretch) {
    <div
      class="selection"
      style.left="{100.0 * times.shown.share(stretch.low)}%"
      style.width="{100.0 * stretch.size() / times.shown.size()}%"
    ></div>
  }
  if times.cursor is some(time) and 0.0 <= times.shown.share(time) <= 1.0 {
    share = times.shown.share(time)
    <div class="cursor" class.flipped={share > 0.55} style.left="{100.0 * share}%">
      <Readout compared={compared} time={time} places={number.places_for(times.shown.size(), 3)}/>
    </div>
  }
}

view Readout(compared: Comparison, time: F64, places: Int) {
  live moment = number.rounded(time, places).clamp(compared.flight.start(), compared.flight.end())
  live flown = compared.flight.reading(@moment)
  live simulated = compared.simulator.reading(@moment)

  <dl class="readout">
    <dt>"At"</dt><dd>"{number.fixed(time, places)} s"</dd>
    <dt>"Flight"</dt><dd>{wording.reading(@flown, compared.tolerance)}</dd>
    <dt>"Simulator"</dt><dd>{wording.reading(@simulated, compared.tolerance)}</dd>
    if @flown is some(actual) and @simulated is some(model) {
      <dt>"Difference"</dt><dd>{wording.reading(model - actual, compared.tolerance)}</dd>
    }
  </dl>
}
