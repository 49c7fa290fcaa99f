// A make-believe airplane with one mode of motion, which writes the examples' CSV files.
import random

// The mode is a mass on a spring. It starts to follow the control after `sluggishness` seconds.
pub data Mode { period: F64, damping: F64, sluggishness: F64 = 0.0 }

// A column is its trim value plus some of each: the control, the mode's position, its speed, and
// the running total of its position.
pub data Output {
  heading: Text,
  trim: F64 = 0.0,
  control: F64 = 0.0,
  position: F64 = 0.0,
  speed: F64 = 0.0,
  total: F64 = 0.0,
  noise: F64 = 0.0,
  dropout: (F64, F64)? = none,
}

// The pilot moves the control by `amount`, in a smooth ramp that begins at `time`.
pub data Move { time: F64, amount: F64, ramp: F64 = 0.25 }

pub data Run {
  mode: Mode,
  moves: List<Move>,
  outputs: List<Output>,
  start: F64 = 0.0,
  seconds: Int,
  rows_a_second: Int,
  clock_delay: F64 = 0.0,
}

data Motion { position: F64 = 0.0, speed: F64 = 0.0, total: F64 = 0.0 }

const steps_a_row = 40

pub fn Run.csv(self) -> Text {
  var text = "Time (s),{@outputs.map(output => output.heading).join(",")}\n"
  var motion = Motion {}, dice = random.new(1903)
  step = 1.0 / F64(@rows_a_second * steps_a_row)
  for row in 0..=@seconds * @rows_a_second {
    stamp = @start + F64(row) / F64(@rows_a_second)
    time = stamp - @clock_delay
    text.add(stamp.to_fixed(2))
    for output in @outputs {
      noise = output.noise * (dice.float() - dice.float())
      is_lost = output.dropout is some((from, to)) and from <= stamp <= to
      reading = output.reading(@control_at(time), motion) + noise
      text.add(if is_lost { "," } else { ",{reading.to_fixed(3)}" })
    }

    text.add("\n")
    for i in 0..steps_a_row {
      motion.advance(@mode, @control_at(time + F64(i) * step - @mode.sluggishness), step)
    }
  }

  text
}

fn Run.control_at(self, time: F64) -> F64 {
  @moves.sum(move => {
    progress = ((time - move.time) / move.ramp).clamp(0.0, 1.0)
    move.amount * progress * progress * (3.0 - 2.0 * progress)
  })
}

fn Motion.advance(edit self, mode: Mode, control: F64, step: F64) {
  frequency = (360.0).to_radians() / mode.period
  @speed += step * frequency * (frequency * (control - @position) - 2.0 * mode.damping * @speed)
  @position += step * @speed
  @total += step * @position
}

fn Output.reading(self, control: F64, motion: Motion) -> F64 {
  from_motion = @position * motion.position + @speed * motion.speed + @total * motion.total
  @trim + @control * control + from_motion
}
