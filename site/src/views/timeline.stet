// The part of the flight that the charts show, and where the cursor is in it.
import ../drawing/axis { Axis }
import ../rules/number
import ../rules/recording { Recording }
import ../rules/span { Span }

// In seconds. No recorder that's worth comparing has anything to show within less.
const narrowest = 0.02

// A drag across less of the chart than this is taken for a click.
const shortest_drag = 0.01

pub helper timeline(flight: Recording, window: Span?) {
  // Without one, the charts show what's judged.
  var zoom: Axis? = none
  var drag_start: F64? = none

  // The time that the pointer is over, or that the keys have moved to.
  pub var cursor: F64? = none

  live whole = Axis { low: F64(flight.start), high: F64(flight.end) }
  live judged = window.map(it => Axis { low: F64(it.from), high: F64(it.to) }) else @whole
  pub live shown = @zoom else @judged
  pub live is_zoomed = @shown != @whole
  pub live is_off_window = window is not none and @shown != @judged

  // What the engineer has zoomed to, to as many places as a chart reads out.
  pub live zoomed_part = if @is_zoomed and @shown != @judged {
    places = number.places_for(@shown.size(), 3)
    span.between(
      max(flight.start, number.rounded(@shown.low, places)),
      min(flight.end, number.rounded(@shown.high, places)),
    )
  } else {
    none
  }

  pub live selection = if @drag_start is some(start) and @cursor is some(end) {
    some(Axis { low: min(start, end), high: max(start, end) })
  } else {
    none
  }

  pub fn show_all() { @zoom = @whole }
  pub fn show_judged() { @zoom = none }

  // `room` is how many times the length of the stretch to show.
  pub fn show(stretch: Axis, room: F64) {
    @zoom = @whole.part(stretch.value_at(0.5), max(stretch.size() * room, narrowest))
  }

  pub fn point(event: PointerEvent) {
    if event.width > 0.0 {
      @cursor = @shown.value_at((event.x / event.width).clamp(0.0, 1.0))
    }
  }

  pub fn press(event: PointerEvent) {
    point(event)
    if event.button == 0 { @drag_start = @cursor }
  }

  pub fn release() {
    if @selection is some(stretch) and stretch.size() > @shown.size() * shortest_drag {
      show(stretch, 1.0)
      @cursor = none
    }

    @drag_start = none
  }

  pub fn leave() { (@cursor, @drag_start) = (none, none) }

  // A press in one chart takes the focus from another, and its drag has to go on.
  pub fn lose_focus() {
    if @drag_start is none { @cursor = none }
  }

  pub fn take_key(event: KeyEvent) {
    if event.ctrl or event.meta or event.alt { return }
    (now, size) = (@cursor else @shown.value_at(0.5), @shown.size())
    stride = size * if event.shift { 0.1 } else { 0.01 }
    match event.key {
      "ArrowLeft" => move_to(now - stride)
      "ArrowRight" => move_to(now + stride)
      "Home" => move_to(@judged.low)
      "End" => move_to(@judged.high)
      "+" | "=" => center_on(now, size / 2.0)
      "-" => center_on(now, size * 2.0)
      else => return
    }

    event.prevent_default()
  }

  fn move_to(time: F64) {
    if @shown.low <= time <= @shown.high { @cursor = time } else { center_on(time, @shown.size()) }
  }

  fn center_on(time: F64, size: F64) {
    @zoom = @whole.part(time, max(size, narrowest))
    @cursor = time.clamp(@shown.low, @shown.high)
  }
}
