// Files that no airplane would make, but that the reader accepts, with extreme clocks and sizes.
import ../rules/number { Number }

pub table Clock | start: Number | step: Number {
  plain         | 0             | 0.05
  slow          | -10           | 1
  fast          | 0             | 0.000001
  since_1970    | 1_799_445_675 | 0.01
  latest        | 3_999_999_000 | 0.000001
}

// Levels are multiplied by this.
pub table Scale | size: Number {
  plain         | 1
  tiny          | 0.000001
  huge          | 39_000_000
}

type Level = Int where -100 <= it <= 100
type Rows = Int where 1 <= it <= 12

// Both channels move in a straight line to these levels, over so many rows.
pub data Leg { stick: Level, speed: Level, rows: Rows }
pub type Legs = List<Leg> where it.size <= 24

// If `is_hands_off`, the stick stays where the first leg left it, so the speed's swings are its
// own.
pub data Oddity { clock: Clock, scale: Scale, legs: Legs, is_hands_off: Bool }

pub fn Oddity.csv(self, delay: Number = 0, trim: Number = 0) -> Text {
  var levels: List<(Int, Int)> = [(0, 0), (0, 0)]
  for i, leg in @legs {
    (stick, speed) = levels[levels.size - 1]
    target = if @is_hands_off and i > 0 { stick } else { leg.stick }
    for row in 1..=leg.rows {
      levels.push(
        (stick + (target - stick) * row / leg.rows, speed + (leg.speed - speed) * row / leg.rows)
      )
    }
  }

  var text = "t,Stick,Speed\n"
  for row, (stick, speed) in levels {
    time = @clock.start + @clock.step * row + delay
    text.add("{time},{@scale.size * stick},{@scale.size * speed + trim}\n")
  }

  text
}
