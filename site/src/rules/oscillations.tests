// These hold noise to just what README.md says that it excuses.

type Thousandths = Int where 1 <= it <= 500

// Swings of these sizes, which each go in a straight line for 2 s.
fn zigzag(sizes: [F64], blur: F64 = 0.0, rows_a_swing: Int = 1000) -> Oscillation {
  var readings: List<Reading> = [Reading { time: 0.0, value: 0.0 }], turns = copy readings
  for i, size in sizes {
    from = turns[i]
    for row in 1..=rows_a_swing {
      share = F64(row) / F64(rows_a_swing)
      change = size * if i % 2 == 0 { share } else { -share }
      readings.push(Reading { time: from.time + 2.0 * share, value: from.value + change })
    }

    turns.push(readings[readings.size - 1])
  }

  oscillation_of(Swings { curve: readings, blur, turns })
}

fn is_range(found: (F64, F64), least: F64, most: F64) -> Bool {
  found.0.is_near(least, 0.0001) and found.1.is_near(most, 0.0001)
}

type Tenths = Int where 20 <= it <= 150

test "damping is in doubt by just what a swing's blur could change it by" (
  thousandths: Thousandths,
  tenths: Tenths,
) {
  (blur, second) = (F64(thousandths) / 1000.0, F64(tenths) / 10.0)
  expect is_range(
    zigzag([10.0, second], blur: blur).damping_range(),
    zigzag([10.0, second + blur]).damping_ratio(),
    zigzag([10.0, second - blur]).damping_ratio(),
  )
}

test "over more swings, the blur is a share of the first, or of the last but one if they grow" {
  fading = zigzag([10.0, 5.0, 2.5, 1.25], blur: 0.5)
  expect is_range(fading.damping_range(), damping_for(0.55), damping_for(0.45))
  growing = zigzag([2.5, 5.0, 10.0, 20.0], blur: 0.5)
  expect is_range(growing.damping_range(), damping_for(2.05), damping_for(1.95))
}

test "a peak may be missed by what a sine falls in half a row" {
  // A row is a third of a swing, or 60 degrees.
  missed = 1.0 - (30.0).to_radians().cos()
  expect is_range(
    zigzag([10.0, 5.0], rows_a_swing: 3).damping_range(),
    damping_for(0.5 * (1.0 + missed)),
    damping_for(0.5 * (1.0 - missed)),
  )
}

test "a period is in doubt by just how far the blur could move its first and last swings' middles" {
  // Each middle moves by 0.24, which takes 0.06 s and 0.08 s. Together those make 0.1 s.
  expect is_range(zigzag([8.0, 6.0], blur: 0.48).period_range(), 3.8, 4.2)
  expect is_range(zigzag([8.0, 7.0, 6.0], blur: 0.48).period_range(), 3.9, 4.1)
}
