// A drift under the swings, as when a wing slowly drops in a Dutch roll.
import ../examples/cases { Case, case_from }
import ../examples/ramps { csv_from, ramp }
import ./measurement { Metric }
import ./number { Number }

// The drift is in degrees a second, and the period is the one that's seen.
data Roll { damping: F64, drift: F64, size: F64 = 3.0, period: F64 = 3.0, seconds: Int = 20 }

fn Roll.csv(self, extra_seconds: Int) -> Text {
  frequency = (360.0).to_radians() / @period
  fading = @damping * frequency / (1.0 - @damping * @damping).sqrt()
  csv_from("Rudder (deg),Bank (deg)", -extra_seconds, @seconds + extra_seconds, 20, time => {
    since = max(0.0, time - 2.0)
    [
      5.0 * (ramp(time, 2.0, 2.1) - ramp(time, 2.5, 2.6)),
      @size * (-fading * since).exp() * (frequency * since).sin() + @drift * since,
    ]
  })
}

fn case_between(flight: Roll, simulator: Roll) -> Case {
  case_from(flight.csv(0), simulator.csv(1))
}

fn figures(case: Case, metric: Metric) -> (Number?, Number?) {
  found = case.assess().outcomes[1].measurements[Int(metric)]
  (found.flight, found.simulator)
}

test "a drift doesn't pass wrong damping" {
  flight = Roll { damping: 0.1, drift: -1.0 }
  case = case_between(flight, Roll { ..flight, damping: 0.07 })
  expect figures(case, :damping) == (0.1, 0.07) and figures(case, :period) == (3, 3)
  expect case.assess().verdict == :departs
}

test "nor blame damping that's within its tolerance" {
  flight = Roll { damping: 0.1, drift: 1.0 }
  case = case_between(flight, Roll { ..flight, damping: 0.11 })
  expect figures(case, :damping) == (0.1, 0.11) and figures(case, :period) == (3, 3)
  expect case.assess().verdict == :agrees
}

test "nor make swings that grow seem to fade" {
  flight = Roll { damping: -0.02, drift: 1.0, size: 2.0, seconds: 11 }
  case = case_between(flight, flight)
  expect figures(case, :damping) == (-0.02, -0.02) and figures(case, :period) == (3, 3)
  expect figures(case, :time_to_half) == (none, none)
}
